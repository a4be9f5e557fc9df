// This runs in the page, and gives a script's steps the means to work it, as `hands`.
export function addHands() {
  const all = selector => [...document.querySelectorAll(selector)]
  const sleep = milliseconds => new Promise(resolve => setTimeout(resolve, milliseconds))

  async function until(find) {
    for (const start = Date.now(); !find(); await sleep(20)) {
      if (Date.now() - start > 30_000) throw new Error(`${find} isn't so, in: ${document.body.innerText}`)
    }
    return find()
  }

  const control = name =>
    until(() => all("button, input, [role^=menuitem]").find(it => (it.ariaLabel ?? it.textContent.trim()) === name))

  async function click(...names) {
    for (const name of names) {
      ;(await control(name)).click()
      await sleep(50)
    }
  }

  async function type(name, text) {
    const field = await control(name)
    field.value = text
    for (const event of ["input", "change"]) field.dispatchEvent(new Event(event, { bubbles: true }))
  }

  async function titles() {
    await click("Treks")
    const found = all("[role=menuitemradio]").map(item => item.textContent.trim())
    await click("Treks")
    return found
  }

  async function choose(selector, ...files) {
    const chosen = new DataTransfer()
    for (const file of files) chosen.items.add(file)
    const field = await until(() => all(selector)[0])
    field.files = chosen.files
    field.dispatchEvent(new Event("change", { bubbles: true }))
  }

  window.hands = { all, sleep, until, control, click, type, titles, choose }
}
