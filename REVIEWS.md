# Reviews

## 2027-01-08, at 6103cd3

I found one bug, in which skill a slip is put down to. The money was right in everything that I tried.

### What I tried

All but the last of these used the released page, in Chromium.

- 246 shifts, 76 of them till tests, with right change, small slips, most of the drawer given away, drops and reloads. A separate model checked each verdict, the safe, each cash-up and each test's result, and that every sale could be changed from the drawer.
- Double clicks and taps, held keys, keys behind each dialog, and cash-ups from 320 to 1,920 pixels wide.
- Two tabs clicking at once, storage that fills up and is then freed, saves that were cut short or edited, and a new save in the page from before the safe.
- Odd names, and a thirteenth trainee.
- 99 faultless till tests, run on the rules alone, to see how hard their customers were.

### Bug: she's told that her silver missed the dollar when it landed on it

**Input.** On a first visit, $22.37 is paid with $30. Pick $22.35, lay down 5c, 20c, 20c, 20c, $2, $5 and then 10c, and hand it over.

**Right answer.** "10c too much", with a stumble on keeping count and none on crossing a dollar. Her silver stopped exactly on $23.00, and her slip was to go on past $30.00. SPEC.md says that the page follows her running count to see where she stumbles. README.md gives keeping count whatever the other three skills don't explain. She picked her start, so there was nothing to guess. With $10 in place of the last 10c, the page does say "Keep counting until you reach $30, and go no further."

**What it did.** It said "Crossing a dollar. The silver didn’t land on a dollar. From $22.35, it’s 65c to $23." Just above that, it showed her own 65c landing on a highlighted $23.00. Crossing a dollar got a stumble and became "Shaky", keeping count got no mark, and the next customer was a second try at crossing a dollar.

It does the same in two other ways, with that customer and that pick:

- Put the last 10c back before handing over. That's "Spot on", but with the same sentence and a wobble on crossing a dollar. Putting back a stray $10 gives "A clean count" and a tick.
- Land on $23.00, and then miscount a later dollar that's made of silver, as she might when the gold runs short: 5c, 20c, 20c, 20c, $1, four 20c, 10c and $5. She gets the same sentence, which tells her to do what she did.

### For the owner to decide

README.md names these gaps, and I saw each one.

1. **One unreadable part of the save loses the whole crew.** With one trainee's float edited by 5c, both trainees were gone. The page says so, but the next move saves over the old text, and no copy is kept. The page from before the safe does this to a good save once anyone has made a drop, so going back a version would wipe everyone.
2. **In a till test, the safe can give away the answer.** If the change needs the $50 note, it stays and "Safe drop" is disabled. README.md says that this shows $50 or more is owed. But none of my 1,968 customers was owed more than $50, so it shows the exact amount. A note stayed for 13 of them, in practice and tests together.
3. **A pass can include easier customers.** In faultless tests, 12 of 792 weren't harder ones, though each called for its skill.
4. **A save that's edited by hand can make anyone "Ready for the till".**

These are smaller, and README.md doesn't name them as gaps.

5. **A failed test may bring no second try.** She gave the first customer $5 too much, and the rest the right change. That's "Not yet: 7 of 8 right.", but her later ticks covered the stumble. All four skills were "Solid", and her next shift opened with no second try at keeping count.
6. **On a tablet 768 pixels wide, the cash-up's "Drawer" column is cut off** once a sale has two stumbles, such as "Rounding, Crossing a dollar". "+$7.60" reads "+$7." until she scrolls the table sideways.
7. **A pasted name can look blank, or just like someone else's.** A zero-width space alone is accepted, and its button in the crew's list has no width to click on. "Mary Ann" is accepted twice if one has a no-break space.
