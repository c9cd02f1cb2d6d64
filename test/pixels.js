// high_contrast.py runs this in the page, to judge it by a picture of what's really drawn.

async function readPicture(base64) {
  const image = await createImageBitmap(new Blob([Uint8Array.fromBase64(base64)]))
  const canvas = new OffscreenCanvas(image.width, image.height).getContext("2d", { willReadFrequently: true })
  canvas.drawImage(image, 0, 0)
  return canvas
}

// WCAG's relative luminance, for each pixel in a box of the window.
function luminances(picture, box) {
  const sides = [box.x, box.y, box.width, box.height].map(it => Math.round(it * devicePixelRatio))
  const { data } = picture.getImageData(...sides)
  const linear = at => data[at] <= 10 ? data[at] / 3294.6 : ((data[at] / 255 + 0.055) / 1.055) ** 2.4
  return Array.from({ length: data.length / 4 }, (_, at) =>
    0.2126 * linear(4 * at) + 0.7152 * linear(4 * at + 1) + 0.0722 * linear(4 * at + 2))
}

function contrast(one, other) {
  return (Math.max(one, other) + 0.05) / (Math.min(one, other) + 0.05)
}

// Each piece of text in sight, with the contrast of its darkest and lightest pixels. The edges of its
// line are left out, since a border may run there.
function textContrasts(picture, selector) {
  const found = []
  for (const top of document.querySelectorAll(selector)) {
    const nodes = document.createTreeWalker(top, NodeFilter.SHOW_TEXT)
    for (let node; node = nodes.nextNode();) {
      if (!/[\p{L}\p{N}]/u.test(node.data) || node.parentElement.closest(":disabled")) continue
      const range = new Range()
      range.selectNode(node)
      const line = [...range.getClientRects()].sort((one, other) => other.width - one.width)[0]
      if (!line) continue
      const box = new DOMRect(line.x + line.width / 8, line.y + line.height / 4, line.width * 3 / 4, line.height / 2)
      const isShowing = y => document.elementFromPoint(box.x + box.width / 2, y) == node.parentElement
      if (!isShowing(box.top) || !isShowing(box.bottom)) continue
      const sorted = luminances(picture, box).sort((one, other) => one - other)
      found.push([node.data, contrast(sorted[0], sorted.at(-1))])
    }
  }

  return found
}

// Each part of a bar, with how far it stands out from what's just above the bar.
function barContrasts(picture) {
  return [...document.querySelectorAll(":is(.bar, .gauge) > *")].flatMap(part => {
    const { x, y, width, height } = part.getBoundingClientRect()
    if (width < 8 || document.elementFromPoint(x + width / 2, y + height / 2) != part) return []
    const [behind] = luminances(picture, new DOMRect(x, y - 3, 1, 1))
    const inside = luminances(picture, new DOMRect(x + 2, y + 2, width - 4, height - 4))
    return [[`${part.closest("button").id} ${part.className}`, Math.max(...inside.map(it => contrast(it, behind)))]]
  })
}

// How thick a frame would be that had as many pixels as plainly change when this is chosen.
function markThickness(chosen, unchosen, selector) {
  const box = document.querySelector(selector).getBoundingClientRect()
  const before = luminances(unchosen, box)
  const changed = luminances(chosen, box).filter((it, at) => contrast(it, before[at]) >= 3)
  return changed.length / devicePixelRatio ** 2 / (2 * (box.width + box.height))
}
