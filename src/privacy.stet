// Proves that someone who is neither a shift lead nor any hospital's distributor learns nothing
// about the laundry. Nothing calls this code.
import calls { CallError, Edit, Seen }
import time { Date }
import server/backend { Now, Tx, User }
import ./account
import ./account { Me }
import ./board
import ./hospitals
import ./loads
import ./loads { BookedLoad, LoadCount, LoadDetails }
import ./my_loads
import ./roles { Role }
import ./state { State }
import ./what_if

// Every export that takes a `User` and reads the State. Add a case for each new one.
pub type Call =
  | me
  | show_board(Date?)
  | try_loads(LoadDetails, LoadCount)
  | all_hospitals
  | my_hospitals
  | my_loads
  | add_loads(LoadDetails, LoadCount)
  | update_load(Date, Text, Edit<LoadDetails>)
  | remove_load(Seen<BookedLoad>)

type Outcome = greeted(Me) | refused(CallError) | anything_else

fn outcome_of(call: Call, user: User, now: Now, edit db: State, edit tx: Tx) -> Outcome {
  {
    match call {
      :me => return :greeted(account.me(user, db))
      :show_board(day) => _ = board.show(user, now, db, day)
      :try_loads(details, count) => _ = what_if.try_loads(user, now, db, details, count)
      :all_hospitals => _ = hospitals.list(user, db)
      :my_hospitals => _ = hospitals.mine(user, db)
      :my_loads => _ = my_loads.list(user, now, db)
      :add_loads(details, count) => loads.add(user, now, edit db, edit tx, details, count)
      :update_load(day, id, change) =>
        _ = loads.update(user, now, edit db, edit tx, day, id, change)
      :remove_load(seen) => loads.remove(user, edit db, seen)
    }
  } catch failure {
    if failure is CallError(refusal) { return :refused(refusal) }
  }

  :anything_else
}

// This doesn't ask access.stet, or a mistake there would change the rule along with the code.
spec fn is_outsider(user: User, db: State) -> Bool {
  user.role < Role.lead.rank()
    and every _, hospital in db.hospitals.contents() { hospital.distributor_id != user.id }
}

// The two laundries may differ in anything at all but the outsider's own name.
pub fn outsiders_learn_nothing(
  call: Call,
  user: User,
  now: Now,
  edit one: State,
  edit other: State,
  edit tx: Tx,
) -> ProofOnly<Bool> fails nothing {
  proved require is_outsider(user, one) and is_outsider(user, other)
  proved require one.names.row(user.id) == other.names.row(user.id)
  claim result

  first = outcome_of(call, user, now, edit one, edit tx)
  second = outcome_of(call, user, now, edit other, edit tx)
  proof_only(first is not :anything_else and identical(first, second))
}
