// The designs that cases.stet printed. in_chromium.sh writes them to cases.js.
import { cases } from "../cases.js";

export { cases };

// The chosen designs and the presets. A check that draws every tag for each design keeps to these,
// since the generated ones are about 15 times as many.
export const handWritten = cases.filter(design => !design.is_generated);

export const named = name => cases.find(design => design.name === name);
