// Proves that what contractors read about jobs doesn't depend on anyone's name or record of pay.
// Nothing calls this code.
import /src/state { State }
import ./jobs { Listing }

type Outcome<T, E> = replied(T) | refused(E)

fn outcome<T, E>(reply: fn() -> T fails E) -> Outcome<T, E> {
  :replied(reply() catch refusal { return :refused(refusal) })
}

// Two cities with the same buildings and jobs give the same replies, and the same refusals.
pub fn jobs_reveal_no_name_or_pay(
  one: State,
  other: State,
  viewer: Str,
  id: Str,
  listing: Listing,
) -> ProofOnly<Bool> fails nothing {
  claim result

  views = (outcome(() => jobs.job_view(one, id)), outcome(() => jobs.job_view(other, id)))
  pages = (jobs.job_page(one, viewer, listing), jobs.job_page(other, viewer, listing))
  proof_only(
    not (identical(one.board, other.board) and identical(one.survey, other.survey))
      or (identical(views.0, views.1) and identical(pages.0, pages.1))
  )
}
