# Notes

## Open questions
- **Which exchange is it?** The spec names none, so the import is a plain CSV table of routes. A
  real exchange may need it converted.
- **What if villages send one emergency code to different places?** It can't change, and it mustn't
  ring another village's clinic. So it stays one dialable number, which the exchange routes by the
  caller's village. A village that didn't have the code doesn't get it, and the command warns.
- **What is a dialing shortcut?** We take it widely: any short code, group number or local number
  that people in a village dial today, and that won't reach the same place afterward.
- **May a service code stay in a reserved range?** We say no. Only emergency codes may.

## Rules that must always hold
1. No number that I can dial equals or begins another.
2. My village's emergency codes never change, and still ring the same phones.
3. Every forward, ring group and short code reaches the same phones as before.
4. My replacement number never used to belong to somebody else, in any village.
5. Nobody has a number in a reserved range, unless it's an emergency code.
6. No more numbers change than have to, and every one that does is on the list.
7. I get the whole plan or none of it, and no file of mine is overwritten.
