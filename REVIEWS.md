# Reviews

## 2027-01-06, after cards got sides

**No bug found.**

### What was tried
All of it was from a separate program that adds the package, as a user's would.
- 4,000 random feeds with batches, sides, height changes and removals, against a new model in Python.
  Positions, the reading order, both ends, the moved cards and the refusals all matched. They had many
  ties, gaps of 0, heights of 2^24, the largest span and distance, and the extreme card numbers. A side
  gave way about 1,900 times.
- 150,000 random repeating feeds, with and without sides, in 2 to 12 columns. None stopped the
  shortest column for good.
- Times for up to a million cards, changing the columns, the distance, the share of wide cards and
  the sides. They agree with README.md.
- README.md's example, the demo, and a caller's own `stet test` and `stet release`.

### For the owner to decide
Each follows the rules in NOTES.md, but could surprise a user. A place is (column, y). Columns are 100
wide with a gap of 10, and the distance is the default unless it's given.

1. **A side gives way, though the ticket has no exception.** This is NOTES.md's first open question,
   and the caller isn't told when it happens.
   - In three columns, with equal cards that ask for the left and the right in turn, cards 26, 39 and
     52 go in the middle.
   - In two columns, with equal cards that all ask for the right, card 25 goes to (0, 0), which is the
     very top of the other side.
   - Removed cards still count. In three columns with a distance of 0, append two cards 100 high, the
     second on the left. Then show a notice on the left and remove it, again and again. The 13th goes
     to (1, 0), with only two other cards on show.
   - A loader still fetches a lot. To fill 1,000 pixels of five columns with cards 100 high takes 50
     cards, or 534 if they all ask for the left.
2. **Once one side runs more than `max_distance` cards ahead, the other columns' holes stay empty.**
   Its cards count towards every other card's distance. README.md only warns of the time.
   - In three columns, append 20 cards 100 high on the left, one 500 high on the right, one 100 high
     with a span of 2 on the right, and one 100 high with no side. The last goes to (1, 620), and leaves
     500 blank pixels at the top of that column. After only 5 cards on the left, it goes to (1, 0).
   - In five columns of 1,000 random cards, a fifth of them wide, cards and gaps cover 97% of the area
     above the shortest column's end. With every third card on the left, they cover 79%.
3. **A card keeps the blank space above it, even when nothing else is left.** In three columns with a
   distance of 2, append a card 1,000 high, two 100 high on the left, one 100 high with a span of 3, and
   one 50 high. The last takes the lower part of a hole, at (1, 1010). Remove the other four. It stays
   there, and the height is 1,060 for one card of 50. That's rule 11.
4. **Correcting every height of a long feed takes quadratic time.** NOTES.md suggests a guess and a
   later change, and there's no call that changes many cards at once. In five columns, appending them
   all and then setting each height in order takes 0.03 s for 1,000 cards, 3 s for 10,000 and 23 s for
   30,000. Changes to the latest cards are slower too when one side runs ahead. With half of 100,000
   cards on the left, changing the last hundred takes 69 ms, against 0.4 ms with no sides.
