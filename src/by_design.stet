// Results for each of a study's designs.
import ./study { DesignId, Study }

// `by_depth` has a list for each coverage, with a value for each stage.
pub data ByDesign<T> { by_depth: List<List<T>> }

pub fn ByDesign.filled_by(study: Study, value_for: fn(DesignId) -> T) -> ByDesign<T> {
  ByDesign {
    by_depth: List.filled_by(study.coverages.size, depth => {
      List.filled_by(study.generations.size, stage => value_for(DesignId { stage, depth }))
    }),
  }
}

pub fn ByDesign.at(self, design: DesignId) -> edit T { @by_depth[design.depth][design.stage] }

pub fn ByDesign.map<T, U>(self, convert: fn(T) -> U) -> ByDesign<U> {
  ByDesign { by_depth: @by_depth.map(by_stage => by_stage.map(convert)) }
}

pub spec fn ByDesign.has(self, design: DesignId) -> Bool {
  design.depth < @by_depth.size and design.stage < @by_depth[design.depth].size
}

// Other claims are worded with `has` and `at`, so a slip in either would change them too.
pub proof fn each_design_has_its_place<T>(results: ByDesign<T>) {
  claim every depth, by_stage in results.by_depth {
    every stage, value in by_stage {
      results.has(DesignId { stage, depth })
        and identical(results.at(DesignId { stage, depth }), value)
    }
  }
}
