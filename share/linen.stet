// The kinds of linen. `usual_drying` is in minutes, and is only what the form suggests.
pub table Linen | label: Str    | usual_drying: Int {
  sheets        | "Sheets"      | 8
  gowns         | "Gowns"       | 12
  scrubs        | "Scrubs"      | 14
  blankets      | "Blankets"    | 24
  towels        | "Towels"      | 36
  other         | "Mixed linen" | 16
}
