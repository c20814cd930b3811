# Reviews

## 2027-01-08, of d1dd1f3

I drove the built page in Chromium, at sizes from 360 by 740 to 1280 by 800.

- 900 random sizes, in twelve units and four ways of writing, checked against exact fractions. The saved lengths, their order, the heights, the rows in all three systems, the tour's 903 stops and 863 of its counts were all right.
- Some 60 odd sizes, odd names, twins, both ends of the ladder, drags, double clicks, and keys inside dialogs.
- Two tabs, a full storage, a dozen kinds of damaged save, a link of 503 things, a link cut short, and "Replace mine" with its Undo.

I saw no proved claim fail. All the bugs are in parts that are only tested.

### Bugs, worst first

1. **"4ft.7in" is saved as the wrong height, with no warning.**
   - Input: paste `Cara, 4ft.7in`, or type that size in the form. `4 ft.7 in` and `5ft.10in` go the same way.
   - Right: 55 inches, or a refusal, as "4 ft. 7 in" gets. README.md says that a size is saved exactly as written, and that whatever would need a guess is refused.
   - Seen: 48.7 inches is saved, and Cara is "4 ft 1 in (48.7 in)", below Ava at 129 cm. `5ft.10in` is 60.1 inches, and not 70.

2. **With a long list, the tour takes over two minutes to reach its first stop.**
   - Input: with animations on, paste the 500 lines `Pupil 1, 121` to `Pupil 500, 620`, go to Our school, and take the tour. Our school is also where a finished tour ends.
   - Right: the first stop within seconds. Lists of 500 were asked for, and the card should describe what's in the scene.
   - Seen: the card says "Stop 1 of 503, A grain of sand" while pupils go by for about 130 seconds. It takes 33 seconds with 120 pupils, and 10 with 28. Going from Pupil 1 to Our school by its row takes 18.

3. **A save that's cut short loses things with no notice, or too low a count.**
   - Input: paste `Ava, 129`, `Ben, 140`, `Cara, 135` and `Dev, 129`. Cut the browser's saved "roster" just after `[6,`, where Cara starts, and reload.
   - Right: a notice that saved things can't be read. README.md says that "a notice counts the rest".
   - Seen: Cara and Dev are gone, and there's no notice. Cut just after the name Ava, all four are gone, and it says "1 saved thing can't be read."

4. **A change adds a second copy of a pupil, after "Replace mine" in another tab.**
   - Input: paste `Dev, 129` and `Ava, 129` as people, and make a link. In a browser that has the samples and that same orange Ava, but no Dev, open "Change Ava" and type the name Ava Lee. In a second tab, open the link and click "Replace mine", which removes nothing. Save in the first tab.
   - Right: Dev and Ava Lee. Ava was never removed, and changing an entry should do just that.
   - Seen: Ava Lee, Dev and Ava.

5. **Names in capitals run into each other on a phone.**
   - Input: at 360 by 740, paste `MOHAMMED AHMED, 129` and `MADISON WOODWARD, 130` as people.
   - Right: two labels that can be read. TICKET.md's case 6 asks that no label runs into another, and school lists are often in capitals.
   - Seen: they overlap by 10 pixels, so the last letter of one is printed over the first of the next.

6. **Some pupils' names lose their capital.**
   - Input: paste `Ava, 129`, `An Nguyen, 131` and `My Linh, 133` as people, and look at Ava's and An's cards.
   - Right: each name as it was typed. An and My are common given names.
   - Seen: "…to span an Nguyen." and "…to span my Linh."

7. **A whole saved entry is hidden if its number is missing.**
   - Input: with the four pupils of bug 3, change `[5,{` to `[{` in the saved "roster", and reload.
   - Right: Ben is shown, since his name, size, shape and color are intact. README.md says that every saved thing that can be read is shown.
   - Seen: Ben is gone, with "1 saved thing can't be read."

### For the owner to decide

These follow README.md, or need a save that was edited by hand, but could hurt someone.

- Units are read in any capitals, so "1 Mm" (a megameter) is saved as 1 mm, "5 NM" (nautical miles) as 5 nm, and "2.5M" as 2.5 m. Should those be refused?
- A comma marks thousands, so the two columns in `Ava,129,130` make her 1.29 km tall. Only the preview shows it.
- Paste twins as `Sam, 129` and `Sam, 129 cms`, add the first, and correct the line that stays in the box. It's then "already here", so the second Sam is left out.
- Undo after "Replace mine" brings back what was removed, but keeps the link's things too. A pupil whose height differs in the link is then there twice.
- If a save's "next_number" is 9223372036854775807, the things are shown, but adding a list panics and saves nothing.
