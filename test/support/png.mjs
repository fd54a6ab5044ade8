// Reads the pixels back from a screenshot. It knows only the kind of PNG that Chromium writes.
import { inflateSync } from "node:zlib"

// Gives `luminance(x, y)`, which is 0 for black and 1 for white.
export function readPicture(bytes) {
  const [width, height, channels] = [bytes.readUInt32BE(16), bytes.readUInt32BE(20), bytes[25] === 6 ? 4 : 3]
  const parts = []
  for (let at = 8; at < bytes.length; at += bytes.readUInt32BE(at) + 12) {
    const isPixels = bytes.toString("latin1", at + 4, at + 8) === "IDAT"
    if (isPixels) parts.push(bytes.subarray(at + 8, at + 8 + bytes.readUInt32BE(at)))
  }

  // A row's first byte says how each of the others is guessed from its neighbors.
  const rows = inflateSync(Buffer.concat(parts)), stride = 1 + width * channels
  for (let y = 0; y < height; y++) {
    const guess = guesses[rows[y * stride]]
    const byte = (column, row) => column < 1 || row < 0 ? 0 : rows[row * stride + column]
    for (let x = 1; x < stride; x++) {
      rows[y * stride + x] += guess(byte(x - channels, y), byte(x, y - 1), byte(x - channels, y - 1))
    }
  }

  function luminance(x, y) {
    const at = y * stride + 1 + x * channels
    return 0.2126 * light[rows[at]] + 0.7152 * light[rows[at + 1]] + 0.0722 * light[rows[at + 2]]
  }

  return { luminance }
}

const guesses = [
  () => 0,
  left => left,
  (_, above) => above,
  (left, above) => (left + above) >> 1,
  (left, above, corner) => {
    const miss = value => Math.abs(left + above - corner - value)
    return [left, above, corner].reduce((best, value) => miss(value) < miss(best) ? value : best)
  },
]

const light = Array.from({ length: 256 }, (_, byte) => byte / 255)
  .map(value => value <= 0.04045 ? value / 12.92 : ((value + 0.055) / 1.055) ** 2.4)

// WCAG's ratio between the lightest and the darkest of these, from 1 to 21.
export function contrast(luminances) {
  const [darkest, lightest] = [Math.min, Math.max].map(extreme => luminances.reduce((a, b) => extreme(a, b)))
  return (lightest + 0.05) / (darkest + 0.05)
}

export function* pointsIn({ left, top, right, bottom }) {
  for (let y = Math.ceil(top); y < Math.floor(bottom); y++) {
    for (let x = Math.ceil(left); x < Math.floor(right); x++) yield [x, y]
  }
}
