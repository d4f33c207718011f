# Notes
README.md explains the words that are used here, such as *line*, *held* and *held prefix*.

## Rules that must always hold
1. No number that I can dial equals or begins another.
2. My village's emergency codes never change.
3. Every emergency code, short code, ring group and forward reaches the same phones as before.
4. My replacement number never used to belong to somebody else, in any village, whether today's
   lists say so or an earlier plan recorded it, however many plans ago. That includes former
   numbers. It's judged when the number is first given, so not again when it's held, or when another
   village comes to share a held code.
5. Only an emergency code equals, begins or begins with a reserved number, 911 or 112, whether or
   not a village lists those two.
6. My replacement is never a handset command.
7. No more numbers change than have to, whatever prefixes are chosen, and every one that does is on
   the list. With `--keep`, that counts the new lines. The one known exception is when codes with *
   or # run out, as under "Running out of room".
8. Choosing a prefix never leaves me without a plan that I'd have had otherwise, unless it's refused
   as another village's held prefix.
9. With `--keep`, a published number stays with its line while that line is listed. If it can't
   without breaking another of these rules, I get a refusal that names it.
10. If I rerun with `--keep`, and the input and language haven't changed, neither has any file,
    except that an older numbers.csv gains the rows for former numbers that it lacks.
11. Every row that I list is read as its own row, or the run is refused.
12. I get the whole plan or none of it, and no file of mine is overwritten. A run that exits with 0
    has saved every file of the plan, whole.

## Other rules

### Files and folders
- CSV files may use commas, semicolons or tabs. Columns may be in any order, and others are ignored.
- Blank rows are skipped. A line break in a cell is an LF or a CR, and is refused even in a row
  that's otherwise blank.
- Mistakes are reported with their file and line: first all those in subscribers, then those in
  groups, services and ranges, then those in references and forwards, then those in numbers.csv, and
  then those in the earlier exchange.csv. Reading a file stops at invalid CSV, such as a quote that
  isn't closed.
- The output folder can't be `.` or a link, and the folder that holds it has to exist. An input file
  can't be a link that leads out of the input folder.

### Villages and their lines
- Village names that differ only in case, accents, spaces or punctuation are one village, except
  that 1-2 isn't 12. A saltillo (ꞌ) counts as an apostrophe. Each village has to appear in
  subscribers.csv.
- A village has each number once, and a sim has one number. A village's number may begin another of
  its own today, and then at least one of them changes.
- A reference to a number that its village doesn't have in service is refused, and not dropped.
- Only a phone or a group can be forwarded, and only once for each condition. Forwards that go in a
  circle are accepted.

### Emergency codes and shared codes
- A village that lacks another's emergency code doesn't get it, and the command warns.
- If one emergency code begins another, the input is refused, since neither may change.
- 911 and 112 themselves are refused as anything but emergency codes, and not moved.
- Villages share a service code if it has the same outside or feature destinations in each, in the
  same order. It counts once for each village when numbers compete, moves as one, and is in the
  import under the first village.

### Who keeps a number
- Between a short number and a single longer one that it begins, the short one stays.
- A number that moves for 911 or 112 competes with nobody, so if 11 moves, another village's 110
  stays.
- A former number doesn't stop someone in another village from keeping the same number. Nor does a
  retired one stop any new line from keeping its own.

### Replacements
- The village with the most numbers to put behind one prefix gets the best one. A replacement only
  begins with 0 if its old number or its village's held or chosen prefix did, or if nothing else is
  left.
- The prefixes are set aside before any phone has one digit changed. So if 299 is the last free
  number, 209 becomes 299209 and not 299.
- Choices are served before held prefixes. If two lines would clash behind choices, the one with the
  longer old number goes there. On a tie, or behind a held prefix, the one that's read first does.
- A shared code tries each of its villages' choices in turn, and then no held prefix. If none of
  them chose, it tries each of their held prefixes in turn.

### Running out of room
- If something has to move, and the kept numbers leave no all-digit number free, as few more as
  possible move to make room. If reserved ranges, emergency codes and held numbers leave none, the
  input is refused. Neither happens if each that moves finds a free code in its turn: one that's a
  digit away for a code such as *20, or behind its village's held or chosen prefix for one such as
  20#.
- A code such as *20 takes the first free one that's a digit away, which may be the only one that a
  later code could have. If the digits have run out too, a phone then moves that needn't, or the
  input is refused.
- If the lines that go behind chosen or held prefixes would take the last free digits while another
  still needs a number, the last of those lines gets an ordinary replacement.
- If the only free digits are behind choices, none is set aside. If no digits are free, and codes
  such as 20# all fit behind held prefixes but not behind the choices, the choices are passed over.

### The earlier plan (`--keep`)
- A line is held even if it has changed its kind, say from a phone to a group.
- A new code takes the number of the held one that it shares with, even if its own is free by now,
  and whatever was chosen. If it shares with several that have different numbers, it takes its own
  if that's one of them, and otherwise that of the earliest in services.csv.
- Only held numbers that changed count toward a village's held prefix, so a village may have none.
- In numbers.csv, the status can't be left empty. The active rows are written in the order of the
  input, then the earlier plan's retired ones, as they were spelled and ordered, and then those for
  former numbers, with the village's first spelling.
- The earlier exchange.csv needs only its `number` column. If it's a broken link, it can't be read.
- A village that has only retired rows needn't be in subscribers.csv. Its rows are still carried.

### Choices (`--prefix`)
- The value is cut at its first `=`. A name with no letter or digit is a wrong form. Two spellings
  of one village count as giving it twice.
- A choice may begin with 0, or begin another choice, as 7 does 72.
- No other new replacement equals, begins or begins with a choice that's set aside, even one that
  has a digit changed or would go behind a held prefix. A number that's kept or held may. A code
  such as # that has no digit to change goes behind a picked prefix.
- Only a village's own held number lets it choose another's held prefix. A retired one doesn't, and
  nor does a new code that shares with a held one. The choice is then set aside like any other, so
  the other village's new lines get a newly picked prefix.
- A choice that there was no room to set aside may become another village's held prefix. The same
  choice is then refused with `--keep`, and has to be left off.
