#!/usr/bin/env node
// Checks that Hint answers within two seconds in Chromium. The page tests' clock stands still while
// it thinks. These were among the slowest of 1,500 drawn positions, whose words were mostly long.
import { close, code, open, run } from "./chromium.mjs"

const positions = [
  ["Quintero", "1 0 archly, 2 0 impeach, 3 2 preambled, 1 0 richly, 1 11 alchemy, 8 13 archly"],
  ["Quintero", "7 3 blinders, 10 0 banished, 11 4 banished, 12 2 blemished"],
  ["Underhill", "0 2 exploit, 8 10 exploit, 3 1 hydrates, 0 2 exploit, 9 13 export, 7 13 exploits"],
  ["Yarrow", "3 6 oaken, 10 7 dankest, 5 10 rankle, 3 8 cloak"],

  // This was the slowest of 56 on made families of nine-letter names.
  [
    code("Bell", "Bernadine Wilfredos Katherine Marcelino", "wool amber baker broom stork brook", "bookworm", ""),
    "8 1 drowsiest, 2 0 breaker, 0 9 barbered, 10 9 drowsiest, 13 2 handiwork, 9 1 fieldwork",
  ],

  // Heirlooms that are common letters leave thousands of ways to end.
  [
    code("Absent", "Elizabeth Sebastian Alexander Theodore", "bean skate pansy fiesta button garnet", "absent", ""),
    "2 7 fantasied, 10 4 instead, 11 0 linseed, 12 3 silenter, 13 6 sentries, 14 1 attainers",
  ],
  [
    code("Arisen", "Rose Albert Edith Stanley", "garden rain sailor raisin scone star", "arisen", ""),
    "9 3 translate, 10 7 restrain, 2 5 dearth, 12 11 attained, 13 0 snorted, 14 1 startled",
  ],
]

for (const [surname, steps] of positions) {
  const births = steps.split(", ").map(step => step.split(" "))
    .map(([first, second, word]) => ({ first: +first, second: +second, word }))
  await open({ quilts: { [surname]: { births } }, last_opened: surname })

  const [sewn, ms] = await run(async () => {
    const start = performance.now()
    document.querySelector(".toolbar button").click()
    while (!/Try these two|No way to finish/.test(document.body.innerText)) {
      await new Promise(requestAnimationFrame)
    }

    return [document.querySelectorAll(".squares .used").length, performance.now() - start]
  })

  console.log(`${surname.slice(0, 12)}, with ${sewn} of its ${births.length} patches: ${Math.round(ms)} ms`)
  if (sewn !== births.length || ms > 2000) process.exitCode = 1
}

await close()
