# Reviews

## 2027-01-08, at e1978e0: no bug found

### What was tried
- About 11,000 random sets of lists, each through up to four plans in a row with `--keep` and random
  `--prefix` votes, against a checker written apart from the program. It checked clashes, reserved
  ranges, reuse, held numbers, every route, the shortcuts' entries, that votes are followed or warned
  of and cost no change, and that an unchanged rerun changes no file. About 3,000 of the sets also
  checked that votes are set aside when there's room. It didn't search for the fewest changes.
- Odd input: a byte-order mark, semicolons, CR line ends, Latin-1, UTF-16, ditto marks, two files
  joined, spellings of a village, a 5,000-digit number, and 16 odd values of `--prefix`.
- Folders: links, the output inside or equal to the input or the kept plan, six runs into one output
  at once, a write that fails partway, and a numbers.csv that's cut short.
- Size: 200,000 subscribers took 2 s, 100,000 with 2,000 reserved ranges 4 s, and 100,000 in 5,000
  villages 8 s.

### For the owner to decide
None of these breaks a written rule, but each could hurt somebody. All were seen with exit code 0 and
no warning about it, on example/ unless it says otherwise. The worst come first.

1. **A numbers.csv that has lost its last rows is believed.** Make a plan with `--prefix Yaviche=5`,
   leave only the first six lines of its numbers.csv, and rerun with `--keep` alone. Yaviche's 52101
   and Tabaá's 42101 trade places. The only sign is a 0 under Held. Should a rerun warn when the
   kept folder's exchange.csv has numbers that its numbers.csv lacks? A cut inside a row was refused.
2. **A published replacement can pass to another person.** Molino de café, Yaviche's 8001, is
   published as 48001. Give that row another name and sim, and the newcomer has 48001. Or remove the
   row, so that 48001 is retired, and then add a phone 48001 in Tabaá: it keeps that number. Both
   are as documented. Should they warn? Likewise, if Talea lists 2151 as `former`, Yaviche's 2151
   stays, and no page tells Talea that the number now rings somebody else.
3. **A number that's retired by hand stops working, and no page says so.** Mark Yaviche's 42101
   `retired` and rerun. Oswaldo gets 72101, and the pages say that he was 2101. People have been
   dialing 42101, which is only in numbers.csv. Should shortcuts.txt or a warning name it?
4. **A village can vote for another's published prefix** (open in NOTES.md). Rerun with
   `--prefix Tabaá=4`, and new phones 2104 in Tabaá and 2103 in Yaviche. They get 42104 and 72103,
   while Yaviche's directory still says to dial 4 first, and Tabaá's says 5.
5. **An emergency code may lead into a circle of forwards.** If 911 rings 2101, and 2101 and 2102
   always forward to each other, that's carried over. It's no worse than today, but should it warn?
6. **`--keep` may be given twice, and the last one wins.** The numbers of the first aren't held.

NOTES.md's other open question was seen too, and does warn. A vote that can't be followed for any
line, such as `--prefix Yaviche=8` or `=911`, still writes a plan, with Yaviche behind 4.
