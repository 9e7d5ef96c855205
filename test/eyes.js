// Reads a screenshot of the page as someone would who needs high contrast. Only ink counts, which is
// whatever has a contrast of 3 or more with the page's background.
async function lookAt(screenshot) {
  const picture = await createImageBitmap(new Blob([Uint8Array.from(atob(screenshot), it => it.charCodeAt(0))]))
  const pen = new OffscreenCanvas(picture.width, picture.height).getContext("2d")
  pen.drawImage(picture, 0, 0)
  const pixels = pen.getImageData(0, 0, picture.width, picture.height).data

  function brightness(x, y) {
    const at = 4 * (Math.floor(y * devicePixelRatio) * picture.width + Math.floor(x * devicePixelRatio))
    const [red, green, blue] = [0, 1, 2].map(i => (pixels[at + i] / 255) ** 2.2)
    return 0.05 + 0.2126 * red + 0.7152 * green + 0.0722 * blue
  }

  const paper = brightness(1, innerHeight / 2)
  const isInk = (x, y) => Math.max(brightness(x, y) / paper, paper / brightness(x, y)) >= 3
  const steps = (from, to) => Array.from({ length: (to - from) * devicePixelRatio }, (_, i) => from + i / devicePixelRatio)

  // Gives "X" for a large solid shape, "o" for a hollow one, "." for a small one, and " " for nothing.
  function clapIn(mark) {
    const box = mark.getBoundingClientRect()
    const ink = steps(box.left, box.right).flatMap(x => steps(box.top, box.bottom).map(y => isInk(x, y)))
    const share = ink.filter(Boolean).length / ink.length
    if (share === 0) return " "
    if (!isInk(box.x + box.width / 2, box.y + box.height / 2)) return "o"
    return share > 0.3 ? "X" : "."
  }

  // Gives "solid", "broken" or "none", for the line down an element's left side.
  function lineAround(element) {
    const box = element.getBoundingClientRect()
    const ink = steps(box.top + 12, box.bottom - 12).map(y => steps(box.left - 1, box.left + 2).some(x => isInk(x, y)))
    return ink.every(Boolean) ? "solid" : ink.some(Boolean) ? "broken" : "none"
  }

  window.clapsIn = selector => [...document.querySelectorAll(selector)].map(clapIn).join("")
  window.linesAround = selector => [...document.querySelectorAll(selector)].map(lineAround)
}
