# Village Numbers Into One Plan

When neighboring villages join their small phone networks under one exchange, their numbers collide.
Three of them may each have a 2101. `oneplan` is a command that reads the villages' lists and makes
one numbering plan for all of them. It keeps as many numbers as it can, gives the others a
replacement that's easy to remember, and rewrites every forward, ring group and short code to match.

## Making a plan
Run these commands in this folder. They build the program, and merge the three made-up villages in
example/ into the new folder tmp/plan.

    stet build -o tmp/oneplan
    tmp/oneplan example tmp/plan

The program warns that only Talea has the emergency code 066, and counts each village's numbers:

    oneplan: warning: emergency code 066 won't connect from Yaviche, Tabaá
    Village  Kept  Changed
    Talea      10        0
    Yaviche     4        5
    Tabaá       4        4

Talea keeps its 2101, while Yaviche's becomes 42101 and Tabaá's becomes 52101. In tmp/plan you'll
find a file for the exchange to import, a directory for each village, a list of the shortcuts that
will stop working, and a record of the numbers for the next run.

For your own villages, copy example/ and replace its rows. This is the whole command line:

    oneplan INPUT OUTPUT [--keep PLAN] [--prefix VILLAGE=DIGITS]... [--language es|en]

The output folder has to be new or empty. The exit code is 1 if the input is refused, 2 if it can't
be read or the command line is wrong, and 3 if the plan can't be written.

## The words on this page
- A **line** is anything that has a number in one village: a phone, a ring group or a code.
- One number **begins** another if it's the other's first keys, as 21 begins 2101. A plan can't have
  both, since the exchange connects a call as soon as it sees a number.
- A line **keeps** its old number, or else it **moves** to a **replacement**.
- A **prefix** is the digits that go before an old number to make its replacement. Yaviche's 2101
  goes **behind** the prefix 4, and becomes 42101. The program picks each village's prefix, unless
  the village has voted for one, which is its **choice**.
- A **shared code** is a service code that does the same in several villages, such as *100 for the
  balance, and so has one number for all of them.
- The **earlier plan** is one that you've published, and that you name with `--keep` in a later run.
  A line that it numbered is **held**, which means that it stays at its published number.
- A village's **held prefix** is the commonest prefix among its held numbers. On a tie it's the
  shorter, and then the lower.

## What it reads
The input folder has five CSV files in UTF-8. All are needed, even one that has only its header.
In a spreadsheet, format the numbers as text, or 066 will lose its zero.

**No cell may have a line break,** even in a header or a column that's ignored, since that's what
two stray quotes make of the rows between them. Quoted separators and doubled quotes are fine.

| File | Columns | |
|-|-|-|
| subscribers.csv | village, number, name, sim, and optionally status | `sim` is the card's IMSI. List each number that's out of service with the status `former`, so that it isn't given out again. |
| groups.csv | village, number, name, members | `members` are destinations, with spaces between them. |
| services.csv | village, code, name, emergency, to | `emergency` is `yes` or `no`. `to` is one or more destinations. |
| forwards.csv | village, from, when, to | `when` is `always`, `busy`, `no_answer` or `unreachable`. `to` is one destination. |
| reserved.csv | first, last, purpose | `8000,8999` reserves those numbers and all that begin with them, so `0,0` reserves everything that begins with 0. |

A destination is a number in the row's own village, such as `2101`, or `outside:+529515550120`, or
something that the exchange does itself, such as `feature:voicemail`. **A feature's name can't have
0-9, `*` or `#`,** since a number inside it wouldn't be rewritten.

## What it writes
- **exchange.csv** is the import. It has a row for each route: `number`, `village`, `kind`, `name`,
  `old_number`, `when` and `to`. The `dialed` rows are what the number rings, and the others are its
  forwards. **The exchange has to route an `emergency` row by the caller's village,** or for a
  forwarded call, by the village of the row that forwards it. Every other number is the same for all.
- **directory-VILLAGE.txt** is a page to print for each village.
- **shortcuts.txt** lists, by village, each code and number that will stop working, what to dial in
  its place, and who answers if you forget.
- **numbers.csv** records what was published, with the columns `village`, `old_number`, `number` and
  `status`. Each village's every phone, group and code has an `active` row, shared or not. Each
  `former` number has a `retired` row at the end, with that number in both columns, unless a row of
  its village already has it as `old_number`.

The pages are in Spanish, or in English with `--language en`.

## Who keeps a number
Emergency codes always stay. Anything else moves if it's in a reserved range, or if it begins 911 or
112 or begins with either, as 91 and 1120 do. Handsets can always dial those two, so this applies
even if no village lists them.

Where villages have the same number, a service code keeps it before a group, and a group before a
phone. After that the earlier row wins, so sort subscribers.csv by seniority or by village, as the
villages agree. A short number gives way if that lets more of the numbers that it begins stay.

A replacement is usually the old number behind one or two digits that the whole village shares, so
Yaviche's 2101 becomes 42101. Where no such short prefix is free, and for codes such as *20, one
digit changes instead. If no such number is left either, a longer prefix is used.

A replacement is never a command that GSM handsets take for themselves, so `*11#` becomes `*41#`,
and not `*21#`. A command begins with `*`, `#`, `**`, `##` or `*#`, then has one of these numbers,
and then `*` or `#`. Anything may follow.

    002, 004, 03, 04, 042, 05, 052, 06, 21, 30, 31, 33, 330, 331, 332, 333, 35, 351, 353, 43, 61,
    62, 67, 76, 77

A village that already has one as its code keeps it on the same terms as any other code. Any others
that local handsets take go in reserved.csv, up to their last digit: `*#07,*#07` covers `*#07#`.

## Choosing a prefix
Give `--prefix VILLAGE=DIGITS` once for each village that has voted on its own. DIGITS is one to
three digits, and the name is matched as in the input files.

    tmp/oneplan example tmp/voted --prefix Yaviche=7 --prefix Tabaá=55

Yaviche's 2101 then becomes 72101, and Tabaá's 552101. Since 55210 would begin that, it also prints:

    oneplan: warning: Tabaá's 210 can't go behind 55, and becomes 4210

- Choosing never makes more numbers change.
- The village's numbers that move, and begin with a digit, go behind its choice. Codes such as *20
  change as above. A shared code follows the first of its villages in services.csv that chose.
- The other villages' prefixes are picked from what's left. A choice is set aside even if none of
  its village's numbers move, unless the plan has no other room.
- **Read the warnings before you print.** If a number behind the choice would break a rule, as when
  it's reserved, clashes with one that's kept or was once somebody's, that line gets another
  replacement. A warning names it, and the village may want to choose again.
- With `--keep`, the choice replaces the village's held prefix, for its new lines only. Later runs
  know it only through the held numbers.
- A village can't choose another's held prefix, even if that village chooses anew, unless one of its
  own held numbers is already its old number behind those digits. A choice may begin a held prefix,
  or begin with one.

The exit code is 2 if a value has another form, a village is given twice or two choose the same
digits, and 1 if a village isn't in subscribers.csv or chooses another's held prefix. Nothing is
written then.

## Running it again
Once the directories are printed, give `--keep` the folder of the last plan that you published.
The input is still every village's whole lists, in their old numbers. Here Tabaá adds two phones:

    cp -r example tmp/lists
    echo 'Tabaá,2102,Alicia Ruiz,334070000000305,' >> tmp/lists/subscribers.csv
    echo 'Tabaá,2151,Noé Vargas,334070000000306,' >> tmp/lists/subscribers.csv
    tmp/oneplan tmp/lists tmp/plan2 --keep tmp/plan

They get 52102 and 52151, and nobody else's number changes:

    oneplan: warning: emergency code 066 won't connect from Yaviche, Tabaá
    Village  Held  Kept  Changed  Retired
    Talea      10     0        0        0
    Yaviche     9     0        0        0
    Tabaá       8     0        2        0

That folder's numbers.csv is read like any input file, and so is its exchange.csv if it has one. The
import and the pages cover the whole plan, and still compare with the old numbers. If the input and
the language haven't changed, neither has any file, except that an older numbers.csv gains the rows
for former numbers.

- **Held.** A line whose village and old number have an `active` row keeps that row's number,
  whatever its name, sim or destinations now are, and even if a joining village has that number.
- **Kept and Changed** count the other lines, which are new. A new service code that shares with a
  held one takes its number. The rest keep their own as above, unless it equals, begins or begins
  with a held number. One that moves and begins with a digit goes behind its village's prefix, if
  the result is free. That's the village's choice if it made one, and otherwise its held prefix.
- **Retired** counts the rows whose lines have left the input since that plan, and each gets a
  warning. They stay in every later numbers.csv as `retired`, and neither of their numbers is ever
  given out as a replacement. A line that comes back is new. The rows for former numbers are carried
  and respected in the same way, but aren't counted or warned of.

The run is refused if numbers.csv has a bad row or two active rows for one line, or if a village
with active rows isn't in subscribers.csv. It's also refused if a number can't be held, as when it's
in a new reserved range or in the way of a new emergency code, or is a shared code that's no longer
the same for all. Each such number is named.

A numbers.csv that has lost rows is refused too. Each `number` in the kept exchange.csv has to be in
that column of numbers.csv, active or retired, and each that isn't is named. **A loss can't be seen
if the folder has no exchange.csv.** Nor can a lost row that was already retired, or one whose
number is in another row too, as a shared code's is.

**Marking a row `retired` by hand frees its line to move.** The line is then new. Don't delete the
row. That's a loss like any other, and if it can't be seen, the number could go to somebody else.

If a printed plan is older than numbers.csv, run its own lists again without `--keep`, check that
exchange.csv is the same, and keep that folder.

## Limits
- Only codes that are marked `yes` in services.csv are emergency codes, so an unmarked 066 may move.
- A sim's length isn't checked, so one that has lost a digit is imported as it is.
- A status column under another name, such as `estado`, is ignored. Its former subscribers are then
  read as if they were in service.
- A number that's retired by hand may stop working, and no page names it. Tell its callers yourself.
- A shared code counts toward the held prefix of each of its villages, so one village may get
  another's prefix.
- If you give `--keep` more than once, only the last one counts.
- If standard output can't be written, the plan is saved and the exit code is 101. If it's a pipe
  that has closed, the plan is saved too, and the shell reports 141.

## What's proved and what's only tested
The compiler proves some rules for every input, while tests try the others on some inputs. To check
both, run `stet prove --thorough` and then `stet test --thorough --scripts`.

**These are proved of the text of exchange.csv,** for every accepted plan (src/import_rules.stet):
- A call to a new number goes the same way as one to the old number does today, and ends at the same
  phone, however many forwards and groups it passes. That's so from any village, or for an emergency
  code, from its own. It covers a shared service code, though the file has it only once.
- The file is valid CSV, and each row is a route of one of the plan's lines, so the rules below are
  true of its numbers too.

**These are proved of the rows that go into numbers.csv** (src/published.stet):
- Each line has an `active` row with its village, its old number and its number. No other row is
  active.
- The old number and the number in each row of the earlier plan are still there.
- Each former number is the old number in some row. That the row names its village is only tested.

**These are proved of a run that exits with 0,** unless it only prints help (src/main.stet):
- It has saved files named exchange.csv, shortcuts.txt and numbers.csv, and a directory for each
  village, and no save reported a failure. That the right text reaches each file is only tested.
- Each `--prefix` had one to three digits and named a village that was read, and no village or
  digits came twice (src/choosing.stet, src/merging.stet).

**These are checked on every run,** whatever prefixes were chosen. If the check fails, the program
stops and writes nothing. It's proved that no plan gets past it unless they hold (src/plan.stet):
- No number equals or begins another, except that villages may share an emergency code, or a service
  code that does the same for all of them.
- No code that services.csv marks as an emergency code changes.
- A line that has an active row in the earlier plan has that row's number.
- No new replacement equals or begins a current or former number that the input lists, in any
  village, or any number in the earlier plan's numbers.csv. This doesn't cover a number that's kept
  or held, which may once have been somebody else's.
- Only an emergency code equals, begins or begins with 911 or 112, whether or not a village lists
  them.
- No replacement is one of the handset commands above.
- Only an emergency code equals, begins or begins with a number in a reserved range.

**Where the proofs stop.** They start from the input and the earlier plan as the program read them,
and end before the text is saved. They suppose an exchange that routes as "What it writes" says, and
the import hasn't been tried on a real one. They don't say that a run finishes, or finds a plan.

**Everything else is only tested.** The tests check these things:
- The input is read correctly. Each row is read as its own row or refused, and the spellings of a
  village's name are taken for one village.
- The program finds a plan if there is one, and changes no more numbers than it has to. Small cases
  are compared with a search of every way to keep numbers. They leave out plans whose codes with
  `*` or `#` run out as well as their digits. There a cleverer search might keep one more number, or
  find a plan for an input that's refused.
- What one run writes in numbers.csv is what the next holds with `--keep`. Generated lists go through
  four plans in a row, in which a refusal has to name the right numbers, and an unchanged rerun has
  to change no file.
- A numbers.csv that has lost a number of its exchange.csv is refused.
- Choices are followed and set aside, never make more numbers change, and are refused if they're
  another village's held prefix. Each generated plan is compared with the one that has no choices.
- The directories and shortcuts.txt agree with the input and the import on each name and number, and
  on who answers an old number.
- The counts and warnings that are printed are right.
- Each saved file has all of its text, and the folder has no other file. A crash or a full disk
  leaves a whole output folder or none, and no file is overwritten.
- The program can merge 100,000 subscribers. Timed by hand, that takes about a second, and a little
  more with `--keep`.

## Finding your way in the code
NOTES.md has the rules that must always hold, and the smaller ones that this page leaves out. Start
reading at `make_plan` in src/merging.stet, which takes these steps:
1. reading.stet reads the lists, and earlier_plan.stet reads the plan that `--keep` names.
2. The held numbers, the choices (choosing.stet) and the emergency codes are checked. A rule that
   refuses the run fails with a `Refusal`, which main.stet prints.
3. moving.stet decides which lines move, turns.stet puts them in order, and replacing.stet gives
   them their numbers.
4. plan.stet checks those numbers and makes the `Plan`, from which every file is written.

Each module's tests are beside it. src/command/ tests the whole command, and src/model/ has the
generator and the models for src/merging.tests. Those models, the check in `plan.approve` and the
spec functions in rules.stet and import_rules.stet repeat some of the program's logic on purpose.
Keep them apart from it, so that one slip can't change both.
