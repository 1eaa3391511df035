// Changes that would clear a kind of trouble. A search proposes one, and it's only offered if it
// works at every width in the range. Each search is in remedies/, beside what it promises.
import ./design { Design, Width }
import ./remedies/labels
import ./remedies/lower_ratios
import ./remedies/lower_steps
import ./remedies/narrower_column
import ./remedies/open_headings
import ./trouble { Finding, Measures, Trouble }

must not panic

pub table Method  | clears: Trouble {
  open_headings   | :collapse
  lower_ratios    | :misfit
  lower_steps     | :misfit
  narrower_column | :long_lines
}

// `warnings` has the widths that it would newly mark.
pub data Remedy { label: Text, mended: Design, warnings: List<Finding> }

pub fn remedies_for(kind: Trouble, chosen: Design, measures: Measures) -> List<Remedy> {
  // So all that's claimed of `remedy_by` holds of each one that's offered.
  claim every remedy in result {
    any method: Method {
      method.clears == kind and remedy_by(method, chosen, measures) == remedy
    }
  }

  claim terminates

  Method.all.filter(it => it.clears == kind).filter_map(it => remedy_by(it, chosen, measures))
}

fn remedy_by(method: Method, chosen: Design, measures: Measures) -> Remedy? {
  // It clears its trouble across the whole range.
  claim if result is some(remedy) {
    every width: Width {
      not (chosen.narrow.width <= width <= chosen.wide.width
        and trouble.occurs(method.clears, remedy.mended, measures, width))
    }
  }

  // It doesn't move the range away from the trouble.
  claim if result is some(remedy) {
    remedy.mended.narrow.width == chosen.narrow.width
      and remedy.mended.wide.width == chosen.wide.width
  }

  // It changes only what its label can name: the column, or the headings' steps and the ratios. So
  // it never lowers the designer's standards, and the minimum and Largest H1 stay as they were.
  claim if result is some(Remedy { mended: after, .. }) {
    if method == :narrower_column {
      after == Design { ..chosen, widest_column: after.widest_column }
    } else {
      after == Design { ..chosen, narrow: after.narrow, wide: after.wide, steps: after.steps }
        and (after.narrow.base, after.wide.base) == (chosen.narrow.base, chosen.wide.base)
        and (after.steps.body, after.steps.caption) == (chosen.steps.body, chosen.steps.caption)
    }
  }

  // It goes no further than it has to. Each search says what that means for it.
  claim if result is some(Remedy { mended: after, .. }) {
    match method {
      :open_headings => open_headings.goes_no_further(chosen, after)
      :lower_ratios => lower_ratios.goes_no_further(chosen, after, measures.headings)
      :lower_steps => lower_steps.goes_no_further(chosen, after, measures.headings)
      :narrower_column => narrower_column.goes_no_further(chosen, after, measures)
    }
  }

  // Afterward, the ruler newly marks just the widths that it warned of.
  claim if result is some(remedy) {
    every kind: Trouble {
      every width: Width {
        trouble.marks(remedy.warnings, kind, width)
          == (trouble.marks(trouble.findings(remedy.mended, measures), kind, width)
            and not trouble.marks(trouble.findings(chosen, measures), kind, width))
      }
    }
  }

  // The page waits for this search at every change.
  claim terminates

  mended = try match method {
    :open_headings => open_headings.propose(chosen)
    :lower_ratios => lower_ratios.propose(chosen, measures.headings)
    :lower_steps => lower_steps.propose(chosen, measures.headings)
    :narrower_column => narrower_column.propose(chosen, measures)
  }

  if not trouble.spans_with(method.clears, mended, measures).is_empty() { return none }
  warnings = trouble.brought_on(chosen, mended, measures)
  Remedy { label: labels.describe_change(method, chosen, mended), mended, warnings }
}
