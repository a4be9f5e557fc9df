// This runs in the page, and gives a script's steps the means to make GPX files, as `gpx`.
export function addGpx() {
  const metersPerDegree = 111_195.08

  // A point is [latitude, longitude, height, milliseconds], and may leave out the last two.
  const element = (tag, [latitude, longitude, height, time], more = "") =>
    `<${tag} lat="${latitude.toFixed(7)}" lon="${longitude.toFixed(7)}">` +
    (height === undefined ? "" : `<ele>${height.toFixed(1)}</ele>`) +
    (time === undefined ? "" : `<time>${new Date(time).toISOString()}</time>`) +
    `${more}</${tag}>\n`

  // A watch writes something like this for every point.
  const extras = "<extensions><w:Reading><w:hr>120</w:hr><w:atemp>11.5</w:atemp></w:Reading></extensions>"

  function file(name, points, waypoints = []) {
    const text =
      `<gpx version="1.1" xmlns="http://www.topografix.com/GPX/1/1" xmlns:w="urn:watch">` +
      waypoints.map(([title, ...point]) => element("wpt", point, `<name>${title}</name>`)).join("") +
      `<trk><trkseg>${points.map(point => element("trkpt", point, extras)).join("")}</trkseg></trk></gpx>`
    return new File([text], name)
  }

  const many = (length, make) => Array.from({ length }, (_, i) => make(i))
  const ridge = (longitude = 84) => many(101, i => [28 + i / 1000, longitude, Math.min(1000 + 20 * i, 2500 - 10 * i)])
  const timed = (points, from, seconds) => points.map((point, i) => [...point, Date.parse(from) + i * seconds * 1000])

  // This is some meters east and north of where the ridge starts.
  const at = (east, north, height) => [28 + north / metersPerDegree, 84 + east / metersPerDegree / 0.88295, height]

  let seed = 1
  const random = () => (seed = (seed * 48271) % 2147483647) / 2147483647

  function scattered(count, radius, north) {
    return many(count, () => {
      const [turn, away] = [random() * 2 * Math.PI, radius * Math.sqrt(random())]
      return at(away * Math.cos(turn), north + away * Math.sin(turn), 2000)
    })
  }

  window.gpx = { file, many, ridge, timed, at, random, scattered }
}
