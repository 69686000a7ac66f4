# Reviews

## 2027-01-09, at 84950e5 (after `chase add`)

**No bug found.**

### What I tried, on the built program
- 300 random services of 70 steps, compared with a separate model of the rules: every order command, real cooks' claims, expiring spares, and menu edits that move and retime components. Tickets, due times, delays and waste all agreed.
- 2,083 runs of `order`, `amend`, `add`, `cancel`, `bin` and `serve`, each with a kill, an interrupt or an I/O error at one system call. Each change was made wholly or not at all, and trying again as README.md says did nothing twice.
- Six waiters adding to one order while nine cooks worked: all 180 additions were kept, and no ticket was started twice. Also a takeover among idle cooks, and a kitchen made by the build from before places.
- Odd names, dishes and cooks' input, huge times, closed and full outputs, links, a station's folder replaced under its cook, and a book or ticket that's cut short or lacks a field.
- An order of 5,000 burgers takes at most 2 s to open, add to, amend or cancel, and one of 20,000 at most 15 s.

### Known gaps that could hurt, for the owner to decide
README.md or NOTES.md names or implies each. I saw each with example/menu.json. Worst first:

1. **An allergy may not reach every component.** After t1's started steak+rare is given up, `order t2 steak-salad+rare+no-nuts` reuses it. If the menu then lists no-nuts for steak too, amending t2 to the same dish says "nothing has changed", and she keeps the ordinary steak.
2. **Abandoned food never expires.** A cook starts fries and leaves, and t1 is canceled. With the ticket dated 12 hours back, `order t2 fries` reuses them as "due now". A `--timer` cook takes them over and finishes at once, and they're served.
3. **An expired spare can be reused.** With `spare_seconds` at 2, fries that were finished over 3 s before went to t2 as "ready" in a kitchen copied by `cp -r`. So did fries that expired while the terminal was held up for 4 s in its turn.
4. **Running a killed command again can do harm.** Each of these was killed just before it answered:
   - `add t1 salad`, typed again, makes two salads. This is the open question in NOTES.md.
   - `cancel t1`, typed again after a new party has opened t1, cancels their order. `cancel` has no `--revision`.
   - `amend t1 burger`, typed again without `--revision`, withdraws a salad that another waiter added in between.
   - `serve t1`, typed again, says that there's no such order, and nothing says any longer which tickets to plate.
5. **A dead terminal's change waits for the next command.** `amend t1 steak-frites+medium` was killed just after saving. The grill then started the rare steak, and the medium one wasn't ordered until someone ran `show`.
6. **An older book is only noticed if a newer ticket is still at a station.** Copy book.json, serve t1 and put the copy back. `show` calls t1's fries lost, and orders them again.
7. **One mistake can stop the work.** With a stray comma in menu.json, no terminal or cook can start. An emptied ticket's file stops the cook who gets to it, while `show` still gives its due time. Deleting a cooking ticket's file gets it cooked again, and counts no waste.

### Smaller things
- `add` can turn a ready dish into one that isn't. Order `burger fries`, finish both portions of fries, bin the burger's, and add a salad. The burger gets the other dish's fries. The order loses nothing, and NOTES.md allows it.
- NOTES.md says that a stopped terminal holds up the others "with no message". One that waits 10 s for the lock does print a message, the library's, with advice about WASI that doesn't apply.
- A menu.json that links to a file outside both the kitchen and the current folder is refused, with a message about package.stet. README.md doesn't say so.

### Slips that the proofs miss
In a scratch copy with these four slips at once, `stet prove` still proved all 271 claims. README.md now says that these jobs are only tested.
- The `add` command runs `waiter.amend`, and so replaces the order's dishes.
- `waiter.add` refuses any order above revision 50.
- `Book.drop` reports started food as lost, so it's never called too late, kept as a spare or counted as waste.
- `take_next` remembers each waiting ticket's number as its place.
