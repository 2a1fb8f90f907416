# Reviews

## 2027-01-09, of 3b052cc

Two bugs, both seen on the built site in Chromium.

### 1. Hint freezes the page for up to 19 seconds on a made family

**Input.** Make a family from Elizabeth, Sebastian, Alexander and Theodore, with their first letters.
The game offers BEAN, SKATE, PANSY, FIESTA, BUTTON and GARNET. Sew these six, and press Hint.

    ALEXANDER + FIESTA = FANTASIED    FANTASIED + BEAN = INSTEAD    INSTEAD + ELIZABETH = LINSEED
    LINSEED + THEODORE = SILENTER     SILENTER + PANSY = SENTRIES   SENTRIES + SEBASTIAN = ATTAINERS

**Right answer.** A clue within two seconds. README.md says that Hint "answers within two seconds",
and that made families follow every other rule.

**What it did.** The page froze for 18 and 19 seconds in two tries, with no sign that it was working,
and then gave a clue. It took 10 seconds when the same quilt was loaded from a save.

Shorter names do it too. This took 4 to 7 seconds, on Rose, Albert, Edith and Stanley:

    STAR + STANLEY = TRANSLATE        TRANSLATE + RAISIN = RESTRAIN    EDITH + RAIN = DEARTH
    DEARTH + RESTRAIN = ATTAINED      ATTAINED + ROSE = SNORTED        SNORTED + ALBERT = STARTLED

It's uncommon. I drew 10,000 games of up to six long words, on four families of ordinary names whose
heirlooms are common letters. I timed 30 that looked hard, and 25 took over two seconds.

### 2. Some damage to a save loses quilts, ribbons or a family without a word

**Input.** Finish Alder with CHAIR, MONEY and CHIMNEY, sew CHOIR on Yarrow, and sew WATER on a made
Bell family. Make one of these changes by hand to `chest` in local storage, and reload.

| Change | What's lost |
|-|-|
| `"quilts"` to `"quilta"` | Every quilt, the ribbon and the Bell family |
| `"Alder"` to `"Aldes"` | Alder's patches and ribbon |
| Alder's `"births"` to `"birthz"` | Alder's patches |
| `"best"` to `"bust"` | Alder's ribbon in the book |
| The Bell quilt's code cut to its first 30 characters | The Bell family and its quilt |

**Right answer.** The player is told. README.md says so of a quilt that can't be read ("by the
family's name, or else that nothing could be read"), and of a family whose code is damaged. Changing
`"blue"` to `"gold"` in the same save does bring that message.

**What it did.** In each case the page opened with no message. After the first change it looked like
a first visit, with "Ribbons won: 0 of 24", and the next patch was saved in place of everything.

### For the owner to decide

README.md names each of these gaps.

- **Hint can say to unpick when its own first plan still fits.** On Jim, Philip, Daniel and Raj, which
  is par 4, sew RADIO + JIM = IDIOM, IDIOM + RAJ = RADII, DANIEL + RADII = RADIAL and RADIAL + PHILIP
  = RAPID. Hint finds no way. Yet the four births that it gives on a new quilt still finish: PHILIP +
  DANIEL = PEDAL, RAJ + STORY = ROTARY, JIM + ROTARY = MAJORITY and PEDAL + MAJORITY = JEOPARDY. The
  rules let it miss a long way, but "What's only tested" says that there's a hint whenever the cloth
  that's left is at least par. That failed in 3 of 7,340 positions on made families, and in none of
  10,000 on the 24.
- **A hint in one tab erases another tab's unsaved patches.** With storage full, sew CHAIR and MONEY
  on Alder. Make room, and press Hint on Alder in a second tab. The first tab says that the quilt has
  changed, and both patches are gone, though the second sewed nothing.
- **A change to the hints or the word lists can shut a family that's been saved or sent,** and its
  quilt with it. I didn't see it happen: 281 families that were made without the words in added.txt
  all open today at the same par. But whoever mends bug 1 should keep Hint's choices as they are.

### Tried, and found nothing

- 150 drawn games, on the 24 and on made families, against a separate model of the rules. The page
  agreed on heirlooms, close relatives, the count of respellings, a respelling, and a reload after it.
- Following the hints from those 17,340 positions. Once there was a hint, they always finished.
- Making 110 families, a few from nonsense names. Each had its answer within a second.
- Escape in four dialogs and with nothing focused, and typing capitals in the middle of a word.
- Two tabs: respelling in both, removing a family while the other shows its words, and getting it back
  by its link. Markup, emoji and Chinese in a surname or a riddle.
- A full quilt of long words on a 320-pixel screen.
