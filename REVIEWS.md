# Reviews

## 2027-01-08, at e1978e0: no bug found

### What was tried
- About 11,000 random sets of lists, each through up to four plans in a row with `--keep` and random
  `--prefix` votes, against a checker written apart from the program. It checked clashes, reserved
  ranges, reuse, held numbers, every route, the shortcuts' entries, that votes are followed or warned
  of and cost no change, and that an unchanged rerun changes no file. About 3,000 of the sets also
  checked that votes are set aside when there's room. It didn't search for the fewest changes.
- Odd input: a byte-order mark, semicolons, CR line ends, Latin-1, UTF-16, ditto marks, two files
  joined, spellings of a village, a 5,000-digit number, and 16 odd values of `--prefix`.
- Folders: links, the output inside or equal to the input or the kept plan, six runs into one output
  at once, a write that fails partway, and a numbers.csv that's cut short.
- Size: 200,000 subscribers took 2 s, 100,000 with 2,000 reserved ranges 4 s, and 100,000 in 5,000
  villages 8 s.

### For the owner to decide
None of these breaks a written rule, but each could hurt somebody. All were seen with exit code 0 and
no warning about it, on example/ unless it says otherwise. The worst come first.

1. **A numbers.csv that has lost its last rows is believed.** Make a plan with `--prefix Yaviche=5`,
   leave only the first six lines of its numbers.csv, and rerun with `--keep` alone. Yaviche's 52101
   and Tabaá's 42101 trade places. The only sign is a 0 under Held. Should a rerun warn when the
   kept folder's exchange.csv has numbers that its numbers.csv lacks? A cut inside a row was refused.
2. **A published replacement can pass to another person.** Molino de café, Yaviche's 8001, is
   published as 48001. Give that row another name and sim, and the newcomer has 48001. Or remove the
   row, so that 48001 is retired, and then add a phone 48001 in Tabaá: it keeps that number. Both
   are as documented. Should they warn? Likewise, if Talea lists 2151 as `former`, Yaviche's 2151
   stays, and no page tells Talea that the number now rings somebody else.
3. **A number that's retired by hand stops working, and no page says so.** Mark Yaviche's 42101
   `retired` and rerun. Oswaldo gets 72101, and the pages say that he was 2101. People have been
   dialing 42101, which is only in numbers.csv. Should shortcuts.txt or a warning name it?
4. **A village can vote for another's published prefix** (open in NOTES.md). Rerun with
   `--prefix Tabaá=4`, and new phones 2104 in Tabaá and 2103 in Yaviche. They get 42104 and 72103,
   while Yaviche's directory still says to dial 4 first, and Tabaá's says 5.
5. **An emergency code may lead into a circle of forwards.** If 911 rings 2101, and 2101 and 2102
   always forward to each other, that's carried over. It's no worse than today, but should it warn?
6. **`--keep` may be given twice, and the last one wins.** The numbers of the first aren't held.

NOTES.md's other open question was seen too, and does warn. A vote that can't be followed for any
line, such as `--prefix Yaviche=8` or `=911`, still writes a plan, with Yaviche behind 4.

## 2027-01-08, at e2866f7: one bug

This second review looked where the one above didn't.

### The bug: stray quotes can still swallow a subscriber, and a number then rings the wrong phone
**Input.** Add these two rows to example/subscribers.csv. Each has a ditto mark for its name, and
the first leaves off the comma before its empty status.

    Tabaá,2302,",334070000000306
    Tabaá,4200,",334070000000307,

**The right answer** is a refusal, with exit code 1 and the line. The ditto marks alone are refused,
and so is the missing comma alone. No owner would want a subscriber dropped, and SPEC.md says that a
replacement is never a number that belonged to somebody else.

**What it did.** It exited with 0, with no warning about it, and wrote a plan in which:
- 2302 rings the other person's sim, …307, and sim …306 has no number.
- Tabaá's 4200 is gone, and isn't in shortcuts.txt. It's the replacement for Yaviche's group 200.
- Tabaá's directory prints a sim in 2302's name: `,334070000000306 Tabaá,4200,`.

It also happens when no comma is missing, if the first row has a line break in another cell, which
NOTES.md allows. Given these subscribers, and only headers in the other files, it exits with 0, 2103
is lost, and 2102 rings sim …103:

    village,number,address,name,sim
    Talea,2102,"Calle 1
    Centro",",334070000000102
    Talea,2103,Centro,",334070000000103

NOTES.md's rule on stray quotes, as it's worded, lets both through. The run was refused when a group
referred to the lost number.

### What was tried
- The fewest changes: 6,000 small, crowded sets of lists, through up to three plans each, with and
  without votes. None of the 30,760 plans changed more numbers than a search of every choice did,
  and that search found no plan for the 104 that were refused for lack of room. Each directory entry
  and each "who answers" was checked too. The 1,518 other refusals weren't judged.
- "Without `--prefix`, every answer is as before": 17,002 of those runs matched a build of 98e478a
  in every file, message and exit code.
- Two typing mistakes at once, odd destinations and sims, 14 odd village names through numbers.csv
  and back, and a numbers.csv that has lost its leading zeros, which warns.
- Odd folder names, options in any order, and a full standard output, which exits with 101 after
  the plan is saved.
- Large inputs of other shapes, each also with `--keep`: completely full plans of up to 180,000
  phones, groups of 50,000 with 200,000 forwards, 40,000 star codes, and 570 villages that share
  codes. Each took under 3 s. 100,000 crowded phones with 2,000 scattered ranges took 17 s.

### For the owner to decide
All were seen with exit code 0 and no warning about it, on example/ unless it says otherwise. The
worst come first.

1. **A number inside a `feature:` isn't rewritten.** Forward Yaviche's 2102 to
   `feature:voicemail:2102`. She becomes 42102, but the forward still says 2102, which is now Ángel
   in Talea. And if Yaviche's 911 goes to `feature:siren;200`, typed with no space, that's one
   feature, and the group is never rung. Should a feature's name be limited, or warned of?
2. **Mexico's older emergency codes are protected only if they're marked.** Mark Talea's 066,
   Policía, as `no`, and it becomes 6066. And if two villages have a 60 and nothing is reserved,
   `--prefix Yaviche=0` gives a phone 060. Should such codes warn?
3. **A `former` number is forgotten once its row is gone,** since numbers.csv doesn't carry it. List
   42103 as `former` in Talea, and make a plan with `--prefix Yaviche=4`. Remove that row, add 2103
   in Yaviche, and rerun with `--keep`. The new phone gets 42103. With the row there, it gets 72103.
4. **A sim may have any length.** Cut Panadería Alicia's to 33407000000, and that's what the import
   rings. Should one that hasn't 15 digits warn?
5. **A status column under another name is ignored.** Head it `estado`, and give Talea a `former`
   2203 that still has its name and sim. It's imported as in service, and Tabaá's 2203 has to move.
6. **A shared code can hand one village's prefix to another.** Talea has 2101 and 2102, Yaviche 2101
   and Tabaá 2203. Yaviche and Tabaá share a code 800, which is reserved. They vote for 7 and 5, and
   the code becomes 7800. Rerun with `--keep` alone, and a new 2102 in Tabaá and then in Yaviche.
   Tabaá's gets 72102, and Yaviche's 32102, though it was Yaviche that chose 7.
7. **One more village can cost most of the others their prefix.** Talea has 1001, 1101 and so on to
   9901, except those that begin with 7, and each other village has only 2101. Ten such villages go
   behind 70 to 79. With eleven, one takes all of 7, and the other ten have a digit changed.

The gap that the owner has already accepted, where star codes run out, was seen too. It's a refusal.
