// Reads the text back from a PDF that Chromium printed. It knows only what Chromium writes.
import { inflateSync } from "node:zlib"

// Sizes of paper, in inches.
export const [a4, a5, sidewaysLetter] = [[8.27, 11.69], [5.83, 8.27], [11, 8.5]]

// Gives each sheet's `words` in the order that they're drawn, as { text, x, y, size }. Those are in
// points from the top left corner, and say where the word starts and how large its type is.
//
// A sheet's `drawing` also has any shapes that cover its words. The tags for a screen reader are
// left out, since they put nothing on paper.
export function readSheets(bytes) {
  const file = bytes.toString("latin1")
  const objects = new Map([...file.matchAll(/^(\d+) 0 obj\n(.*?)\nendobj$/gms)].map(it => [it[1], it[2]]))
  const follow = (object, key) => objects.get(object.match(`/${key} (\\d+) 0 R`)[1])
  return [...objects.values()].filter(object => object.startsWith("<</Type /Page\n")).map(page => {
    const fonts = new Map([...page.matchAll(/\/(F\d+) (\d+) 0 R/g)]
      .map(([, name, id]) => [name, glyphsOf(unpack(follow(objects.get(id), "ToUnicode")))]))
    const height = Number(page.match(/\/MediaBox \[0 0 \S+ (\S+)\]/)[1])
    const drawing = unpack(follow(page, "Contents")).replace(/^(.*BDC|EMC) *\n/gm, "")
    return { words: wordsOf(drawing, fonts, height), drawing }
  })
}

function unpack(object) {
  return inflateSync(Buffer.from(object.slice(object.indexOf("stream\n") + 7), "latin1")).toString("latin1")
}

// A font's table of the character that each of its glyphs stands for.
function glyphsOf(table) {
  const glyphs = new Map()
  for (const [, first, last = first, code] of table.matchAll(/^<(\w+)> (?:<(\w+)> )?<(\w+)>$/gm)) {
    const [from, to, character] = [first, last, code].map(hex => parseInt(hex, 16))
    for (let glyph = from; glyph <= to; glyph++) glyphs.set(glyph, String.fromCharCode(character + glyph - from))
  }

  return glyphs
}

// The tables are only ever moved and scaled, so a transform is kept as just that.
function wordsOf(drawing, fonts, height) {
  const words = [], saved = []
  let at = { x: 0, y: 0, wide: 1, tall: 1 }, glyphs, size, word
  for (const [, operands, operator] of drawing.matchAll(/^(.*?) ?(q|Q|cm|Tf|Tm|Tj)$/gm)) {
    const parts = operands.split(" ")
    const [wide, , , tall, x, y] = parts.map(Number)
    const moved = { x: at.x + x * at.wide, y: at.y + y * at.tall }
    if (operator === "q") saved.push(at)
    if (operator === "Q") at = saved.pop()
    if (operator === "cm") at = { ...moved, wide: at.wide * wide, tall: at.tall * tall }
    if (operator === "Tf") [glyphs, size] = [fonts.get(parts[0].slice(1)), Number(parts[1])]
    if (operator === "Tm") words.push(word = { text: "", x: moved.x, y: height - moved.y, size: size * at.wide })
    if (operator === "Tj") {
      for (const hex of operands.match(/<(\w+)>/)[1].match(/..../g)) word.text += glyphs.get(parseInt(hex, 16))
    }
  }

  return words
}
