# Reviews

## 2027-01-08, at 6103cd3

I found one bug, in which skill a slip is put down to. The money was right in everything that I tried.

### What I tried

All but the last of these used the released page, in Chromium.

- 246 shifts, 76 of them till tests, with right change, small slips, most of the drawer given away, drops and reloads. A separate model checked each verdict, the safe, each cash-up and each test's result, and that every sale could be changed from the drawer.
- Double clicks and taps, held keys, keys behind each dialog, and cash-ups from 320 to 1,920 pixels wide.
- Two tabs clicking at once, storage that fills up and is then freed, saves that were cut short or edited, and a new save in the page from before the safe.
- Odd names, and a thirteenth trainee.
- 99 faultless till tests, run on the rules alone, to see how hard their customers were.

### Bug: she's told that her silver missed the dollar when it landed on it

**Input.** On a first visit, $22.37 is paid with $30. Pick $22.35, lay down 5c, 20c, 20c, 20c, $2, $5 and then 10c, and hand it over.

**Right answer.** "10c too much", with a stumble on keeping count and none on crossing a dollar. Her silver stopped exactly on $23.00, and her slip was to go on past $30.00. SPEC.md says that the page follows her running count to see where she stumbles. README.md gives keeping count whatever the other three skills don't explain. She picked her start, so there was nothing to guess. With $10 in place of the last 10c, the page does say "Keep counting until you reach $30, and go no further."

**What it did.** It said "Crossing a dollar. The silver didn’t land on a dollar. From $22.35, it’s 65c to $23." Just above that, it showed her own 65c landing on a highlighted $23.00. Crossing a dollar got a stumble and became "Shaky", keeping count got no mark, and the next customer was a second try at crossing a dollar.

It does the same in two other ways, with that customer and that pick:

- Put the last 10c back before handing over. That's "Spot on", but with the same sentence and a wobble on crossing a dollar. Putting back a stray $10 gives "A clean count" and a tick.
- Land on $23.00, and then miscount a later dollar that's made of silver, as she might when the gold runs short: 5c, 20c, 20c, 20c, $1, four 20c, 10c and $5. She gets the same sentence, which tells her to do what she did.

### For the owner to decide

README.md names these gaps, and I saw each one.

1. **One unreadable part of the save loses the whole crew.** With one trainee's float edited by 5c, both trainees were gone. The page says so, but the next move saves over the old text, and no copy is kept. The page from before the safe does this to a good save once anyone has made a drop, so going back a version would wipe everyone.
2. **In a till test, the safe can give away the answer.** If the change needs the $50 note, it stays and "Safe drop" is disabled. README.md says that this shows $50 or more is owed. But none of my 1,968 customers was owed more than $50, so it shows the exact amount. A note stayed for 13 of them, in practice and tests together.
3. **A pass can include easier customers.** In faultless tests, 12 of 792 weren't harder ones, though each called for its skill.
4. **A save that's edited by hand can make anyone "Ready for the till".**

These are smaller, and README.md doesn't name them as gaps.

5. **A failed test may bring no second try.** She gave the first customer $5 too much, and the rest the right change. That's "Not yet: 7 of 8 right.", but her later ticks covered the stumble. All four skills were "Solid", and her next shift opened with no second try at keeping count.
6. **On a tablet 768 pixels wide, the cash-up's "Drawer" column is cut off** once a sale has two stumbles, such as "Rounding, Crossing a dollar". "+$7.60" reads "+$7." until she scrolls the table sideways.
7. **A pasted name can look blank, or just like someone else's.** A zero-width space alone is accepted, and its button in the crew's list has no width to click on. "Mary Ann" is accepted twice if one has a no-break space.

## 2027-01-08, at 041e1df

A second look at the same code. I found one more bug, which is a small one in her marks. The bug above is still there.

### What I tried

All of these used the released page, in Chromium.

- 1,149 sales, with right change, one piece too many or too few, or most of the drawer given away. I read the advice for the slips, and timed each next customer, who never took over 0.3 seconds.
- Second thoughts: swapping coins, putting back a stray note, starting again, and clicking an empty slot.
- 192 saves from random play in four older versions of the page. Each opened as it was.
- A killed browser, blocked storage, a frozen tab and the Back button. The killed browser lost its last two moves, as README.md allows, and kept the rest.
- Taps on small and sideways screens, where the focus goes, Caps Lock and the number pad, dark mode, high contrast, and sorting the cash-up.
- Which tones are played, and what a screen reader is given. In a till test, neither tells right change from wrong. I didn't listen to the sounds.
- Names with half an emoji, a control character, or thousands of accents. None spoiled the save.

### Bug: a click on an empty slot can turn a tick into a wobble

**Input.** On a first visit, $22.37 is paid with $30. Pick $22.35, and lay down 5c, 20c, 20c, 20c, $2 and $5, which is right. Put back a 20c, click the 50c slot, which has none left, and put back another 20c. Lay down four 10c, and hand it over.

**Right answer.** "Spot on" and "A clean count", with a tick for crossing a dollar. That's what the same moves get without the click on the 50c slot. README.md says that marks go by the figures she picks, the pieces she lays down and those she puts back, and that click did none of these.

**What it did.** It said "Crossing a dollar: no harm done. The silver didn’t land on a dollar.", gave a wobble, and showed the skill as "Shaky". The slot's key does the same.

It can cost her the till test. With the last customer of a faultless shift, two put-backs closed with "All four are solid" and "Take the till test". With a click on an empty slot between them, it was "Next shift, expect more practice with crossing a dollar.", and no test.

### For the owner to decide

README.md doesn't name these as gaps.

1. **A long count moves the drawer under her finger.** On a phone 375 pixels wide, pick $22.35, lay down 5c and three 20c, and keep tapping $1 in one place. The third $1 wraps the mat, and the drawer moves down 47 pixels. The fourth tap then takes the $50 note, or does nothing if it's quick. With the page's own way to count, the drawer moved before the last piece in 1 of 429 sales, and in 29 at 320 pixels wide. At that width, a second tap near the top of the $20 slot hit "Hand it over", and the customer left with $20 too little.
2. **In a till test, the extra coins hint at how the total rounds.** For $28.34, the customer says "Hang on, I’ve got the 35c." That's what a real customer would say, but README.md says that nothing in a test tells her how the total rounds. It was so for 31 of the 42 test customers with extra coins in my faultless run, which is all whose total needed rounding.
3. **Taking too big a note first is blamed on her silver.** With the first customer, pick $22.35, take $10, put it straight back, and count faultlessly. She gets a wobble and "The silver didn’t land on a dollar", though she had laid down no silver. Taking $5 and putting it back gives a tick. Such a wobble can cost her the till test, as above. It's worth settling along with the first review's bug.
4. **A harder customer for keeping count can take a fistful of coins.** After faultless counting, one was owed $20 from a drawer with no $20 note, and the shortest count was 20 pieces. That follows the rule of $20 or more wherever the drawer allows, and happened once in 429 sales.
