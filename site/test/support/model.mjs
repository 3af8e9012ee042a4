// When each clack is due, by the scripts' own arithmetic. It shares nothing with the page's.

export const lagSeconds = 0.1

// The train gains 24 miles an hour each second, until it's doing 8 for each notch.
const pull = (24 * 5280) / 3600

export function secondsToGo(feet, notch = 8) {
  const topSpeed = (8 * notch * 5280) / 3600
  const runUp = topSpeed ** 2 / (2 * pull)
  return feet < runUp ? Math.sqrt((2 * feet) / pull) : (feet + runUp) / topSpeed
}

// Each time that an axle meets a joint, in the first seconds of a ride at full throttle.
export function crossings({ axles, rail }, seconds) {
  const found = []
  for (let foot = 1; secondsToGo(foot) <= seconds; foot++) {
    const landing = axles.filter(({ offset }) => (foot - offset) % rail === 0)
    found.push(...landing.map((axle) => ({ ...axle, time: secondsToGo(foot) })))
  }

  return found
}
