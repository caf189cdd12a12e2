// Shares the work of advancing walks among the cores.
import cores
import parallel
import ./survey { Surveyor }
import ./walk { Plan, Walk, has_lost_nothing }

// There's a surveyor for each core, since one's memory about fills a core's cache.
pub type Crew { surveyors: List<Surveyor?> }

pub fn Crew.new(most: Size) -> Crew {
  Crew { surveyors: List<Surveyor?>.filled(min(cores.count(), most), none) }
}

// Advances each walk by an equal share of the allowance. The shares add up to exactly that.
pub fn Crew.advance(edit self, edit walks: [Walk], plan: Plan, allowance: Size) {
  claim have_lost_nothing(plan, old walks, walks)

  count = walks.size
  load = count.ceil_div(@surveyors.size)
  edit surveyors = @surveyors[..]
  parallel.each_index(count.ceil_div(load), member => {
    invariant every i in 0..count {
      if i < member * load {
        has_lost_nothing(plan, (old walks)[i], walks[i])
      } else {
        identical(walks[i], (old walks)[i])
      }
    }

    // A share goes by the walk's number among all the walks, so it's the same for any size of crew.
    edit own = walks.chunk_up_to(member, load)
    advance_each(
      edit own,
      plan,
      i => share_of(allowance, member * load + i, count),
      edit surveyors[member],
    )
  })
}

// Returns one of `count` shares. Adding its number gives one more to each of the last few, which
// uses up the remainder.
fn share_of(allowance: Size, number: Size, count: Size) -> Size { (allowance + number) / count }

fn advance_each(edit walks: [Walk], plan: Plan, share: fn(Size) -> Size, edit surveyor: Surveyor?) {
  claim have_lost_nothing(plan, old walks, walks)

  for i, edit walk in walks { walk.advance(plan, share(i), edit surveyor) }
}

pub spec fn have_lost_nothing(plan: Plan, before: [Walk], after: [Walk]) -> Bool {
  after.size == before.size and every i, walk in after { has_lost_nothing(plan, before[i], walk) }
}
