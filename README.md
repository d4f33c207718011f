# Village Numbers Into One Plan

`oneplan` moves several community phone networks into one numbering plan. It keeps as many numbers
as it can, gives the others a replacement that's easy to remember, and rewrites every forward, ring
group and short code to match.

    stet build -o tmp/oneplan
    tmp/oneplan example tmp/plan

That merges the three made-up villages in example/, and prints:

    oneplan: warning: emergency code 066 won't connect from Yaviche, Tabaá
    Village  Kept  Changed
    Talea      10        0
    Yaviche     4        5
    Tabaá       4        4

The output folder has to be new or empty. The exit code is 1 if the input is refused, 2 if it can't
be read or the command line is wrong, and 3 if the plan can't be written.

## What it reads
The input folder has five CSV files in UTF-8. All are needed, even one that has only its header.
In a spreadsheet, format the numbers as text, or 066 will lose its zero.

| File | Columns | |
|-|-|-|
| subscribers.csv | village, number, name, sim, and optionally status | `sim` is the card's IMSI. List each number that's out of service with the status `former`, so that it isn't given out again. |
| groups.csv | village, number, name, members | `members` are destinations, with spaces between them. |
| services.csv | village, code, name, emergency, to | `emergency` is `yes` or `no`. `to` is one or more destinations. |
| forwards.csv | village, from, when, to | `when` is `always`, `busy`, `no_answer` or `unreachable`. `to` is one destination. |
| reserved.csv | first, last, purpose | `8000,8999` reserves those numbers and all that begin with them, so `0,0` reserves everything that begins with 0. |

A destination is a number in the row's own village, such as `2101`, or `outside:+529515550120`, or
something that the exchange does itself, such as `feature:voicemail`.

## What it writes
- **exchange.csv** is the import. It has a row for each route: `number`, `village`, `kind`, `name`,
  `old_number`, `when` and `to`. The `dialed` rows are what the number rings, and the others are its
  forwards. **The exchange has to route an `emergency` row by the caller's village,** or for a
  forwarded call, by the village of the row that forwards it. Every other number is the same for all.
- **directory-VILLAGE.txt** is a page to print for each village.
- **shortcuts.txt** lists, by village, each code and number that will stop working, what to dial in
  its place, and who answers if you forget.

The pages are in Spanish, or in English with `--language en`.

## Who keeps a number
Emergency codes always stay, and anything else in a reserved range moves. Where villages have the
same number, a service code keeps it before a group, and a group before a phone. After that the
earlier row wins, so sort subscribers.csv by seniority or by village, as the villages agree. A short
number gives way if that lets more of the numbers that it begins stay.

A replacement is usually the old number behind one or two digits that the whole village shares, so
Yaviche's 2101 becomes 42101. Where no such short prefix is free, and for codes such as *20, one
digit changes instead. If that isn't possible either, a longer prefix is used.

## How sure it is
**Proved,** for every plan that's accepted (src/plan.stet): each forward, ring group and code reaches
the same phones as before, by the same steps, however long the chain is.

**Checked on every run,** before anything is written. It's proved that no plan gets past the check
unless these hold:
- No number equals or begins another, except that villages may share an emergency code, or a service
  code that does the same for all of them.
- No emergency code changes.
- No replacement equals or begins a current or former number that the input lists, in any village.
- Only emergency codes are in reserved ranges. Whether a number is in a range is only tested.

**Only tested:** reading the input, turning the plan into files, that a plan is found, that it keeps
as many numbers as possible, and that a crash or a full disk leaves a whole output folder or none.
Merging 100,000 subscribers takes under a second. The import hasn't been tried on a real exchange.
