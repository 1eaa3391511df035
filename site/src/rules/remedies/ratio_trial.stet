// How the searches try a ratio on one screen.
import ../design { Design, Ratio, Screen }

must not panic

// This sets both screens' ratios, so that it needn't be told which one is being tried. That's safe
// so long as the result is only judged at that screen's own width, where the other screen has no
// say in any size, as `scale.fluid_size` claims.
pub fn with_ratio(chosen: Design, ratio: Ratio) -> Design {
  Design {
    ..chosen,
    narrow: Screen { ..chosen.narrow, ratio },
    wide: Screen { ..chosen.wide, ratio },
  }
}
