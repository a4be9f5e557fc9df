// This runs in the page, and gives a script's steps the means to work it, as `hands`.
export function addHands() {
  const all = selector => [...document.querySelectorAll(selector)]
  const sleep = milliseconds => new Promise(resolve => setTimeout(resolve, milliseconds))
  const painted = () => new Promise(resolve => requestAnimationFrame(() => requestAnimationFrame(resolve)))

  // It looks as often as it can, since a script may wait for each of 1,200 frames.
  async function until(find) {
    for (const start = Date.now(); !find(); await sleep(0)) {
      if (Date.now() - start > 30_000) throw new Error(`${find} isn't so, in: ${document.body.innerText}`)
    }
    return find()
  }

  const control = name =>
    until(() => all("button, input, [role^=menuitem]").find(it => (it.ariaLabel ?? it.textContent.trim()) === name))

  async function click(...names) {
    for (const name of names) {
      ;(await control(name)).click()
      await sleep(50)
    }
  }

  async function type(name, text) {
    const field = await control(name)
    field.value = text
    for (const event of ["input", "change"]) field.dispatchEvent(new Event(event, { bubbles: true }))
  }

  async function titles() {
    await click("Treks")
    const found = all("[role=menuitemradio]").map(item => item.textContent.trim())
    await click("Treks")
    return found
  }

  async function choose(selector, ...files) {
    const chosen = new DataTransfer()
    for (const file of files) chosen.items.add(file)
    const field = await until(() => all(selector)[0])
    field.files = chosen.files
    field.dispatchEvent(new Event("change", { bubbles: true }))
  }

  const open = (...files) => choose("header input[type=file]", ...files)
  const title = () => all(".chooser")[0]?.textContent.trim()

  // Clicks these controls, and returns the file that the page then offers.
  async function download(...names) {
    const addressOf = URL.createObjectURL
    const offered = new Promise(resolve => (URL.createObjectURL = blob => (resolve(blob), addressOf(blob))))
    await click(...names)
    const file = await offered
    URL.createObjectURL = addressOf
    return file
  }

  // From now on, `note` is given the pen and the arguments of each call to this method of a canvas.
  function watch(method, note) {
    const real = CanvasRenderingContext2D.prototype[method]
    CanvasRenderingContext2D.prototype[method] = function (...values) {
      note(this, ...values)
      return real.apply(this, values)
    }
  }

  window.hands = { all, sleep, painted, until, control, click, type, title, titles, choose, open, download, watch }
}
