// Offers a shift lead the undoing of the day's latest suggested order, and asks first.
import icons { Icon }
import locale
import time { Date }
import widgets/dialog
import widgets/toasts
import ../../share/minutes
import ../../src/board { Board }
import ../../src/undo { Offer }
import ./comparison { Comparison, NewMidnightMarks }

// The question stays about the order that was `asked` about, even if that's no longer on offer, so
// that agreeing can't undo another one, and can say why it's refused.
pub view UndoNotice(chosen_day: Date?, shown: Board) {
  var asked: Offer? = none

  task leave_behind {
    restart on chosen_day

    @asked = none
  }

  action agree() {
    skip if running

    offer = @asked else return
    @asked = none
    await Server.undo.apply(offer.day, offer.id)
    toasts.show("The order has been undone.", kind: :success)
  }

  if shown.undo is some(offer) {
    <div class="row undo">
      <span class="muted">"A suggested order was used {when_used(offer)}."</span>
      <button disabled={agree.running} on.click={@asked = offer}>
        <Icon name={icons.undo_2}/>"Undo that order"
      </button>
    </div>
  }
  if @asked is some(offer) {
    <dialog.AlertDialog
      class="undo-question"
      aria-label="Undo that order?"
      on.close={@asked = none}
    >
      <form on.submit={agree()}>
        <h2>"Undo that order?"</h2>
        <p>
          "The loads go back to the order that they had before the suggested one was used {when_used(offer)}. Any that are started, pinned or new keep their numbers. Moves and swaps made since are lost, and there's no redo."
        </p>
        <div class="effect stack" role="status">
          if shown.undo is some(current) and current.id == offer.id {
            <Comparison before={current.effect.before} after={current.effect.after}/>
            <NewMidnightMarks count={current.effect.newly_miss_midnight}/>
          } else {
            "That order can no longer be undone."
          }
        </div>
        <footer>
          <button type="button" autofocus on.click={@asked = none}>"Cancel"</button>
          <button class="primary">"Undo it"</button>
        </footer>
      </form>
    </dialog.AlertDialog>
  }
}

fn when_used(offer: Offer) -> Text {
  "on {locale.date(offer.used_on, :month_and_day)} at {minutes.as_time(offer.used_at)}"
}
