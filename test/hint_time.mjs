#!/usr/bin/env node
// Checks that Hint answers within two seconds in Chromium. The page tests' clock stands still while
// it thinks. These were among the slowest of 1,500 drawn positions, whose words were mostly long.
// More are drawn below. For a wider trial, set DRAWS, SEED and SECONDS_ALLOWED.
import { readFileSync } from "node:fs"
import { births_from, close, code, open, report, run } from "./chromium.mjs"

const positions = [
  ["Quintero", "1 0 archly, 2 0 impeach, 3 2 preambled, 1 0 richly, 1 11 alchemy, 8 13 archly"],
  ["Quintero", "7 3 blinders, 10 0 banished, 11 4 banished, 12 2 blemished"],
  ["Underhill", "0 2 exploit, 8 10 exploit, 3 1 hydrates, 0 2 exploit, 9 13 export, 7 13 exploits"],
  ["Yarrow", "3 6 oaken, 10 7 dankest, 5 10 rankle, 3 8 cloak"],

  // This was the slowest of 56 on made families of nine-letter names.
  [
    code("Bell", "Bernadine Wilfredos Katherine Marcelino", "wool amber baker broom stork brook", "bookworm", ""),
    "8 1 drowsiest, 2 0 breaker, 0 9 barbered, 10 9 drowsiest, 13 2 handiwork, 9 1 fieldwork",
  ],

  // Heirlooms that are common letters leave thousands of ways to end.
  [
    code("Absent", "Elizabeth Sebastian Alexander Theodore", "bean skate pansy fiesta button garnet", "absent", ""),
    "2 7 fantasied, 10 4 instead, 11 0 linseed, 12 3 silenter, 13 6 sentries, 14 1 attainers",
  ],
  [
    code("Arisen", "Rose Albert Edith Stanley", "garden rain sailor raisin scone star", "arisen", ""),
    "9 3 translate, 10 7 restrain, 2 5 dearth, 12 11 attained, 13 0 snorted, 14 1 startled",
  ],
]

// These have common letters as heirlooms, or letters that repeat, or a high par.
const families = [
  ["Elizabeth Sebastian Alexander Theodore", "bean skate pansy fiesta button garnet", "absent"],
  ["Ernestine Rosalinde Theodora Alexander", "ladder marble cradle garden tundra walnut", "antler"],
  ["Sebastian Theresa Isadore Ernestina", "tiger sunset desert tassel studio skate", "desist"],
  ["Aeinrstlo Estrnliad Sratienol Tieransco", "skate extra parrot stork baker slate", "arrest"],
  ["Eseseeses Sesstsets Tatattata Rerererer", "slate garnet fiesta desert parrot statue", "arrest"],
  ["Eqqqqqqqq Szzzzzzzz Axxxxxxxx Rjjjjjjjj", "extra tassel skate statue star desert", "aster"],
  ["Xavier Jack Bob Kim", "butter azure brook clover judge baker", "jukebox"],
]

const words = ["everyday", "others"]
  .flatMap(name => readFileSync(`site/src/rules/words/${name}.txt`, "utf8").trim().split(/\s+/))

let seed = +(process.env.SEED ?? 1)
const below = limit => (seed = seed * 48271 % 2147483647) % limit

// The letters of `word` that are left once `parent` has given all that it can.
const without = (word, parent) => [...parent].reduce((left, letter) => left.replace(letter, ""), word)

const shuffled = items => items.map(it => [below(1000), it]).sort(([a], [b]) => a - b).map(it => it[1])

// The hardest quilts are one line of long words, which drops its first ancestor's heirloom and
// gathers the rest. Only a distant relative can bring that one back.
function drawn([ancestors, newcomers], count) {
  const people = `${ancestors} ${newcomers}`.toLowerCase().split(" ")
  const [[founder, ...others], strangers] = [shuffled([0, 1, 2, 3]), shuffled([4, 5, 6, 7, 8, 9])]
  const partners = [strangers[0], ...shuffled([...others, ...strangers.slice(1, 3)]), strangers[3]]
  const steps = []
  let [last, wanted] = [founder, ""]
  for (const partner of partners.slice(0, count)) {
    const [a, b] = [people[last], people[partner]]
    if (partner < 4) wanted += b[0]

    const is_spelled = new RegExp(`^[${a}${b}]+$`)
    const [best] = words
      .filter(word => is_spelled.test(word) && !without(word, a + b))
      .filter(word => [a, b].every(parent => without(word, parent).length <= word.length - 2))
      .filter(word => last !== founder || !word.includes(a[0]))
      .map(word => [word.length - 9 * without(wanted, word).length + below(3), word])
      .sort(([x], [y]) => y - x)
    if (!best) break
    steps.push(`${last} ${partner} ${best[1]}`)
    last = people.push(best[1]) - 1
  }

  return steps.join(", ")
}

for (let draw = 0; draw < (process.env.DRAWS ?? 14); draw++) {
  const family = families[draw % families.length]
  const steps = drawn(family, below(4) ? 6 : 1 + below(7))
  if (steps) positions.push([code(family[0].split(" ")[0], ...family, ""), steps])
}

for (const [surname, steps] of positions) {
  const births = births_from(steps)
  await open({ quilts: { [surname]: { births } }, last_opened: surname })

  const [sewn, ms] = await run(async () => {
    const start = performance.now()
    press("Hint")
    while (!/Try these two|No way to finish/.test(document.body.innerText)) {
      await new Promise(requestAnimationFrame)
    }

    return [document.querySelectorAll(".squares .used").length, performance.now() - start]
  })

  const is_right = sewn === births.length && ms <= 2000
  report(`${surname.slice(0, 12)}, with ${sewn} of its ${births.length} patches: ${Math.round(ms)} ms`, is_right)
  if (!is_right) console.log(`  ${steps}`)
}

await close()
