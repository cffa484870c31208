// The takes, figures and random choices that the scripts beside this file share.

export const listOf = (length, item) => Array.from({ length }, (_, i) => item(i))
export const every = (gap, from, to) => listOf((to - from) / gap + 1, i => from + gap * i)
export const linkTo = (taps, scene = "stranger") => `/?taps=${taps.join("-")}&scene=${scene}`

// The Stranger's walk, dead on.
export const walk = every(450, 1200, 9750)

// As many taps as a link can hold, spread over Dry Gulch.
export const longestTake = listOf(4000, i => Math.floor(i * 9.39))

// The film starts this long after it's asked to.
export const lead = 60

// The ways that a browser reports a stop. With "running", the audio clock just stalls.
export const reports = ["suspended", "interrupted", "running"]

// Returns a function that picks from a list at random, in the same way each time for this seed.
export function picker(seed) {
  let drawn = seed * 7919
  return choices => choices[(drawn = drawn * 48_271 % 2_147_483_647) % choices.length]
}
