// Shares the work of advancing walks among the cores.
import cores
import parallel
import ./survey { Surveyor }
import ./walk { Plan, Walk }

// There's a surveyor for each core, since one's memory about fills a core's cache.
pub type Crew { surveyors: List<Surveyor?> }

pub fn Crew.new(most: Size) -> Crew {
  Crew { surveyors: List<Surveyor?>.filled(min(cores.count(), most), none) }
}

// Advances each walk by an equal share of the allowance. The shares add up to exactly that.
pub fn Crew.advance(edit self, edit walks: [Walk], plan: Plan, allowance: Size) {
  count = walks.size
  load = count.ceil_div(@surveyors.size)
  edit surveyors = @surveyors[..]
  parallel.each_index(count.ceil_div(load), member => {
    for i, edit walk in walks.chunk_up_to(member, load) {
      walk.advance(plan, (allowance + member * load + i) / count, edit surveyors[member])
    }
  })
}
