// Random choices for the checks that generate their HTML. The seed is fixed, so that a failure repeats.
let seed = 1;
export const roll = limit => (seed = (seed * 48271) % 2147483647) % limit;
export const oneOf = choices => choices[roll(choices.length)];
export const several = (most, make) => Array.from({ length: 1 + roll(most) }, make).join("");
