# Reviews

Since these were written, bugs 1, 2, 4 and 6 of the first review and bug 2 of the second have been fixed. The other five are open. On all ten questions, the owner chose to keep what the page does.

## 2027-01-08, of d1dd1f3

I drove the built page in Chromium, at sizes from 360 by 740 to 1280 by 800.

- 900 random sizes, in twelve units and four ways of writing, checked against exact fractions. The saved lengths, their order, the heights, the rows in all three systems, the tour's 903 stops and 863 of its counts were all right.
- Some 60 odd sizes, odd names, twins, both ends of the ladder, drags, double clicks, and keys inside dialogs.
- Two tabs, a full storage, a dozen kinds of damaged save, a link of 503 things, a link cut short, and "Replace mine" with its Undo.

I saw no proved claim fail. All the bugs are in parts that are only tested.

### Bugs, worst first

1. **"4ft.7in" is saved as the wrong height, with no warning.**
   - Input: paste `Cara, 4ft.7in`, or type that size in the form. `4 ft.7 in` and `5ft.10in` go the same way.
   - Right: 55 inches, or a refusal, as "4 ft. 7 in" gets. README.md says that a size is saved exactly as written, and that whatever would need a guess is refused.
   - Seen: 48.7 inches is saved, and Cara is "4 ft 1 in (48.7 in)", below Ava at 129 cm. `5ft.10in` is 60.1 inches, and not 70.

2. **With a long list, the tour takes over two minutes to reach its first stop.**
   - Input: with animations on, paste the 500 lines `Pupil 1, 121` to `Pupil 500, 620`, go to Our school, and take the tour. Our school is also where a finished tour ends.
   - Right: the first stop within seconds. Lists of 500 were asked for, and the card should describe what's in the scene.
   - Seen: the card says "Stop 1 of 503, A grain of sand" while pupils go by for about 130 seconds. It takes 33 seconds with 120 pupils, and 10 with 28. Going from Pupil 1 to Our school by its row takes 18.

3. **A save that's cut short loses things with no notice, or too low a count.**
   - Input: paste `Ava, 129`, `Ben, 140`, `Cara, 135` and `Dev, 129`. Cut the browser's saved "roster" just after `[6,`, where Cara starts, and reload.
   - Right: a notice that saved things can't be read. README.md says that "a notice counts the rest".
   - Seen: Cara and Dev are gone, and there's no notice. Cut just after the name Ava, all four are gone, and it says "1 saved thing can't be read."

4. **A change adds a second copy of a pupil, after "Replace mine" in another tab.**
   - Input: paste `Dev, 129` and `Ava, 129` as people, and make a link. In a browser that has the samples and that same orange Ava, but no Dev, open "Change Ava" and type the name Ava Lee. In a second tab, open the link and click "Replace mine", which removes nothing. Save in the first tab.
   - Right: Dev and Ava Lee. Ava was never removed, and changing an entry should do just that.
   - Seen: Ava Lee, Dev and Ava.

5. **Names in capitals run into each other on a phone.**
   - Input: at 360 by 740, paste `MOHAMMED AHMED, 129` and `MADISON WOODWARD, 130` as people.
   - Right: two labels that can be read. TICKET.md's case 6 asks that no label runs into another, and school lists are often in capitals.
   - Seen: they overlap by 10 pixels, so the last letter of one is printed over the first of the next.

6. **Some pupils' names lose their capital.**
   - Input: paste `Ava, 129`, `An Nguyen, 131` and `My Linh, 133` as people, and look at Ava's and An's cards.
   - Right: each name as it was typed. An and My are common given names.
   - Seen: "…to span an Nguyen." and "…to span my Linh."

7. **A whole saved entry is hidden if its number is missing.**
   - Input: with the four pupils of bug 3, change `[5,{` to `[{` in the saved "roster", and reload.
   - Right: Ben is shown, since his name, size, shape and color are intact. README.md says that every saved thing that can be read is shown.
   - Seen: Ben is gone, with "1 saved thing can't be read."

### For the owner to decide

These follow README.md, or need a save that was edited by hand, but could hurt someone.

- Units are read in any capitals, so "1 Mm" (a megameter) is saved as 1 mm, "5 NM" (nautical miles) as 5 nm, and "2.5M" as 2.5 m. Should those be refused?
- A comma marks thousands, so the two columns in `Ava,129,130` make her 1.29 km tall. Only the preview shows it.
- Paste twins as `Sam, 129` and `Sam, 129 cms`, add the first, and correct the line that stays in the box. It's then "already here", so the second Sam is left out.
- Undo after "Replace mine" brings back what was removed, but keeps the link's things too. A pupil whose height differs in the link is then there twice.
- If a save's "next_number" is 9223372036854775807, the things are shown, but adding a list panics and saves nothing.

## 2027-01-08, a second look, of bbd5dc9

The code is the same as above, so those bugs stand. I drove the built page in Chromium, at sizes from 320 by 568 to 2500 by 1300, and looked where that review didn't.

- Touch: pinches, fingers that meet or cross, three fingers, a drag between rows, and "Stand it beside…". Also the wheel and a second mouse button during a drag.
- Some 400 comparisons of random shapes and sizes, at four screen sizes, and four tours of 30 random things. The drawn scales, the rows of copies, the marked differences and the order of the stops were all right.
- About 1,700 random clicks, keys, drags and resizes with animations on, while a second tab added, changed and removed things. Nothing panicked, and the two tabs ended with the same list.
- A storage that's blocked, which gets a notice. Coming back by Back after another tab's save. Links with odd names and bad escapes. A list of 2,000, which is added in about 3 seconds.
- Killing the browser, which lost a paste from 1 second before, as README.md warns, and kept one from 8 seconds before.

I saw no proved claim fail, and no wrong count or scale. These three bugs are small.

### Bugs, worst first

1. **A shape or color that's clicked is dropped, if it was the highlighted one.**
   - Input: in "Add a thing", click the ball and orange, which are highlighted at the start. Then type the name `The school globe` and the size 30, and add it. Or type `Our cat`, click the cat, and change the name to `Whiskers`.
   - Right: an orange ball, and a cat. SPEC.md has the teacher give each thing its shape, and a click on any other shape or color does outlast the name.
   - Seen: the globe is saved as a red school, and Whiskers as a ball. Clicking the dog first, and then the ball, does keep the ball.

2. **A space after a name makes "Stand it beside…" miss it, or take another thing.**
   - Input: on a first visit, type `Moon` and a space there, as a phone's keyboard does when a suggested word is tapped. Or type `school` and a space, and press Enter.
   - Right: the Moon, and Our school, as without the space. The form and a pasted list both ignore such a space.
   - Seen: "Nothing on the ladder has that name." And the poodle is stood beside a school bus, since Our school isn't offered.

3. **On a phone that's on its side, a difference's size is cut off.**
   - Input: at 740 by 360, paste `Our globe, 20 cm`, and stand it beside a soccer ball.
   - Right: "2 cm" can be read in the scene. README.md says that a mark has its size written above it.
   - Seen: the top half of "2 cm" is cut off by the scene's edge, and the card, which also says it, is below the screen.

### For the owner to decide

None of these breaks a rule in README.md, but each could mislead a class.

- "Add to mine" tells pupils apart by color, though a paste doesn't. Paste `Ava, 129` and `Ben, 140` as people in one browser, and in the other order in another, so that their colors differ. A link from the first then puts each of them on the second's ladder twice, with no warning. Should the same name and length be "already here" in a link too?
- A spreadsheet's third column is read as part of the size. With ⇥ for a tab, `Ben⇥140⇥M` (for male) makes him 140 meters, and `Cy⇥131⇥3/4` (his class) makes him 131.75 cm. Only the preview shows it.
- Names that look just alike can count as different, so a list from a second source can add a pupil twice. That happens with two spaces or a no-break space in `Ava Lee`, and with `José` when its accent is a separate character.
- The pea is 1 cm, which the page never says. Add `A pea, 8 mm` and stand it beside the 90 m school, and the card says "If a pea were the size of a pea, our school would measure 113 m."
- The wheel goes by things, and not by size. From the poodle to a grown-up takes 2 notches on a first visit, and 96 once a class of 28 stands between them.
