# Reviews

## 2027-01-09, of 3b052cc

Two bugs, both seen on the built site in Chromium.

### 1. Hint freezes the page for up to 19 seconds on a made family

**Input.** Make a family from Elizabeth, Sebastian, Alexander and Theodore, with their first letters.
The game offers BEAN, SKATE, PANSY, FIESTA, BUTTON and GARNET. Sew these six, and press Hint.

    ALEXANDER + FIESTA = FANTASIED    FANTASIED + BEAN = INSTEAD    INSTEAD + ELIZABETH = LINSEED
    LINSEED + THEODORE = SILENTER     SILENTER + PANSY = SENTRIES   SENTRIES + SEBASTIAN = ATTAINERS

**Right answer.** A clue within two seconds. README.md says that Hint "answers within two seconds",
and that made families follow every other rule.

**What it did.** The page froze for 18 and 19 seconds in two tries, with no sign that it was working,
and then gave a clue. It took 10 seconds when the same quilt was loaded from a save.

Shorter names do it too. This took 4 to 7 seconds, on Rose, Albert, Edith and Stanley:

    STAR + STANLEY = TRANSLATE        TRANSLATE + RAISIN = RESTRAIN    EDITH + RAIN = DEARTH
    DEARTH + RESTRAIN = ATTAINED      ATTAINED + ROSE = SNORTED        SNORTED + ALBERT = STARTLED

It's uncommon. I drew 10,000 games of up to six long words, on four families of ordinary names whose
heirlooms are common letters. I timed 30 that looked hard, and 25 took over two seconds.

### 2. Some damage to a save loses quilts, ribbons or a family without a word

**Input.** Finish Alder with CHAIR, MONEY and CHIMNEY, sew CHOIR on Yarrow, and sew WATER on a made
Bell family. Make one of these changes by hand to `chest` in local storage, and reload.

| Change | What's lost |
|-|-|
| `"quilts"` to `"quilta"` | Every quilt, the ribbon and the Bell family |
| `"Alder"` to `"Aldes"` | Alder's patches and ribbon |
| Alder's `"births"` to `"birthz"` | Alder's patches |
| `"best"` to `"bust"` | Alder's ribbon in the book |
| The Bell quilt's code cut to its first 30 characters | The Bell family and its quilt |

**Right answer.** The player is told. README.md says so of a quilt that can't be read ("by the
family's name, or else that nothing could be read"), and of a family whose code is damaged. Changing
`"blue"` to `"gold"` in the same save does bring that message.

**What it did.** In each case the page opened with no message. After the first change it looked like
a first visit, with "Ribbons won: 0 of 24", and the next patch was saved in place of everything.

### For the owner to decide

README.md names each of these gaps.

- **Hint can say to unpick when its own first plan still fits.** On Jim, Philip, Daniel and Raj, which
  is par 4, sew RADIO + JIM = IDIOM, IDIOM + RAJ = RADII, DANIEL + RADII = RADIAL and RADIAL + PHILIP
  = RAPID. Hint finds no way. Yet the four births that it gives on a new quilt still finish: PHILIP +
  DANIEL = PEDAL, RAJ + STORY = ROTARY, JIM + ROTARY = MAJORITY and PEDAL + MAJORITY = JEOPARDY. The
  rules let it miss a long way, but "What's only tested" says that there's a hint whenever the cloth
  that's left is at least par. That failed in 3 of 7,340 positions on made families, and in none of
  10,000 on the 24.
- **A hint in one tab erases another tab's unsaved patches.** With storage full, sew CHAIR and MONEY
  on Alder. Make room, and press Hint on Alder in a second tab. The first tab says that the quilt has
  changed, and both patches are gone, though the second sewed nothing.
- **A change to the hints or the word lists can shut a family that's been saved or sent,** and its
  quilt with it. I didn't see it happen: 281 families that were made without the words in added.txt
  all open today at the same par. But whoever mends bug 1 should keep Hint's choices as they are.

### Tried, and found nothing

- 150 drawn games, on the 24 and on made families, against a separate model of the rules. The page
  agreed on heirlooms, close relatives, the count of respellings, a respelling, and a reload after it.
- Following the hints from those 17,340 positions. Once there was a hint, they always finished.
- Making 110 families, a few from nonsense names. Each had its answer within a second.
- Escape in four dialogs and with nothing focused, and typing capitals in the middle of a word.
- Two tabs: respelling in both, removing a family while the other shows its words, and getting it back
  by its link. Markup, emoji and Chinese in a surname or a riddle.
- A full quilt of long words on a 320-pixel screen.

## 2027-01-09, a second review, of 4177e66

The code is the same as above, so those two bugs stand. This one looked at tabs that act at the same
moment, and at the browser around the page. It found one more bug, which shows in two ways, on the
built site in Chromium.

### 3. A tab that's busy erases what another tab saves meanwhile

Storage has room, and nothing is damaged.

**Input A: a hint.** Make a family from Rose, Albert, Edith and Stanley, and sew the six births of
bug 1's second example. In a second window, open Alder, sew CHAIR and MONEY, and put CHAIR + MONEY =
CHIMNEY on the bench. Press Hint in the first window, which takes four seconds. A second and a half
into that, sew CHIMNEY in the second.

**Right answer.** Alder stays finished, with its blue ribbon. The tabs changed different quilts, and
README.md says that a quilt which only one tab changed keeps that change, and that taking help never
costs the book a ribbon or changes another quilt.

**What it did.** Alder showed its blue ribbon, and saved it. When the clue came, Alder went back to
2 of 8 patches, and the ribbon was gone from the save. Neither tab said anything, and a reload didn't
bring them back. That was 3 tries of 3. Sewing CHIMNEY after the clue had come lost nothing.

A quick hint does it too, so mending bug 1 won't cure it. Hint on a new Yarrow quilt takes 0.14
seconds, and erased a CHAIR that a script sewed on Alder 0.05 seconds into it.

**Input B: two links.** Take the Share links of two made families, such as Bell (Rose, Walter, Edith,
Frank) and Cole (Jim, Philip, Daniel, Raj). With an empty book, open them together in new tabs. I
middle-clicked them on another site's page.

**Right answer.** Both are in the book, and each tab shows its own. README.md says that a link adds
its family, and that a made family which either tab has added is there.

**What it did.** Only one was kept. The other's tab went to Alder, and said "The Bell family is no
longer in the pattern book", though nobody had removed it. Its address became `?family=alder`, so the
link has to be found again. That was 18 tries of 18 with the links up to 0.1 seconds apart, and none
at 0.2 or more. With the processor slowed four times, it was 2 of 2 at half a second, and none at one.

### For the owner to decide

README.md allows the first two, and doesn't speak of the third.

- **A respelling can cost a later child an heirloom, while the bench says that all is well.** On
  Alder, sew HEART + MOSS = ASHORE and ASHORE + LEMON = HOME, which has H and M. Respell ASHORE as
  MARSH. The bench says "MARSH inherits H" in green, and "Show them" has it under "These keep every
  heirloom". HOME then has only H, and no message says so.
- **Some of the missing words are very common.** COMPTON + GERTRUDE = COMPUTER is refused as not in
  the list. AVAILABLE, AUTOMATIC, CONSUMER, INTENTION and ADVERTISE aren't listed either.
- **A tall quilt prints in two pieces.** Finish the quilt of input A by the hints, and print it from
  a screen of 390 pixels. The first page has only the heading, and the quilt is cut across the second
  and third. Yarrow, finished at par, fits on one.

### Tried, and found nothing

- 2,500 drawn presses in two tabs that took turns, one wide and one narrow. Nothing panicked. After
  each of 241 sewings, respellings and unpickings, the patches and threads matched a fresh load's.
- Making 150 families, from names of three letters and from long ones, most with tapped heirlooms.
  All 134 whose heirlooms some everyday word has were accepted, and each answer took under a second.
- Storage that's blocked altogether, and going Back to a page whose quilt has changed since.
- Addresses that are empty, badly escaped or repeated, or have a tracking tag or a full stop added.
- Typing through an input method, tapping a letter in the middle of that, and digits and spaces.
- A saved family that breaks a rule, opened from the book.
- Dark mode, forced colors, and a phone on its side.
