# Reviews

## 2027-01-09, at 84950e5 (after `chase add`)

**No bug found.**

### What I tried, on the built program
- 300 random services of 70 steps, compared with a separate model of the rules: every order command, real cooks' claims, expiring spares, and menu edits that move and retime components. Tickets, due times, delays and waste all agreed.
- 2,083 runs of `order`, `amend`, `add`, `cancel`, `bin` and `serve`, each with a kill, an interrupt or an I/O error at one system call. Each change was made wholly or not at all, and trying again as README.md says did nothing twice.
- Six waiters adding to one order while nine cooks worked: all 180 additions were kept, and no ticket was started twice. Also a takeover among idle cooks, and a kitchen made by the build from before places.
- Odd names, dishes and cooks' input, huge times, closed and full outputs, links, a station's folder replaced under its cook, and a book or ticket that's cut short or lacks a field.
- An order of 5,000 burgers takes at most 2 s to open, add to, amend or cancel, and one of 20,000 at most 15 s.

### Known gaps that could hurt, for the owner to decide
README.md or NOTES.md names or implies each. I saw each with example/menu.json. Worst first:

1. **An allergy may not reach every component.** After t1's started steak+rare is given up, `order t2 steak-salad+rare+no-nuts` reuses it. If the menu then lists no-nuts for steak too, amending t2 to the same dish says "nothing has changed", and she keeps the ordinary steak.
2. **Abandoned food never expires.** A cook starts fries and leaves, and t1 is canceled. With the ticket dated 12 hours back, `order t2 fries` reuses them as "due now". A `--timer` cook takes them over and finishes at once, and they're served.
3. **An expired spare can be reused.** With `spare_seconds` at 2, fries that were finished over 3 s before went to t2 as "ready" in a kitchen copied by `cp -r`. So did fries that expired while the terminal was held up for 4 s in its turn.
4. **Running a killed command again can do harm.** Each of these was killed just before it answered:
   - `add t1 salad`, typed again, makes two salads. This is the open question in NOTES.md.
   - `cancel t1`, typed again after a new party has opened t1, cancels their order. `cancel` has no `--revision`.
   - `amend t1 burger`, typed again without `--revision`, withdraws a salad that another waiter added in between.
   - `serve t1`, typed again, says that there's no such order, and nothing says any longer which tickets to plate.
5. **A dead terminal's change waits for the next command.** `amend t1 steak-frites+medium` was killed just after saving. The grill then started the rare steak, and the medium one wasn't ordered until someone ran `show`.
6. **An older book is only noticed if a newer ticket is still at a station.** Copy book.json, serve t1 and put the copy back. `show` calls t1's fries lost, and orders them again.
7. **One mistake can stop the work.** With a stray comma in menu.json, no terminal or cook can start. An emptied ticket's file stops the cook who gets to it, while `show` still gives its due time. Deleting a cooking ticket's file gets it cooked again, and counts no waste.

### Smaller things
- `add` can turn a ready dish into one that isn't. Order `burger fries`, finish both portions of fries, bin the burger's, and add a salad. The burger gets the other dish's fries. The order loses nothing, and NOTES.md allows it.
- NOTES.md says that a stopped terminal holds up the others "with no message". One that waits 10 s for the lock does print a message, the library's, with advice about WASI that doesn't apply.
- A menu.json that links to a file outside both the kitchen and the current folder is refused, with a message about package.stet. README.md doesn't say so.

### Slips that the proofs miss
In a scratch copy with these four slips at once, `stet prove` still proved all 271 claims. README.md now says that these jobs are only tested.
- The `add` command runs `waiter.amend`, and so replaces the order's dishes.
- `waiter.add` refuses any order above revision 50.
- `Book.drop` reports started food as lost, so it's never called too late, kept as a spare or counted as waste.
- `take_next` remembers each waiting ticket's number as its place.

## 2027-01-09, at 60e5165 (a second look, where the first didn't)

**One bug found.** Every case below is on the built program, and the bug and the gaps are with example/menu.json.

### Bug: renaming a station's folder can still lose started food, and cook it twice
It happens when a folder of the new name is there already, so that `mv` puts one station's folder inside the other. The program makes that folder itself. Either input shows it, in a new kitchen.

The menu is edited first, and a waiter runs any command before the folder is renamed:

    chase order t1 fries
    printf '\n1\n' | chase station fryer
    sed -i s/fryer/deep/g menu.json
    chase show                          # t1 is ready
    mv stations/fryer stations/deep     # the ticket is now stations/deep/fryer/1.done
    chase show

Or the rename is undone, as the program asks, after a cook has started the station again:

    chase order t1 fries
    echo | chase station fryer
    mv stations/fryer stations/deep
    chase show                          # exits with 1: "... its file is at deep, so move it back"
    chase station fryer --timer --until-idle
    mv stations/deep stations/fryer     # the ticket is now stations/fryer/deep/1.cooking
    chase show

**The right answer:** the last `show` exits with 1, says where #1 is, and orders nothing. Once the file is back, work goes on with #1. README.md advises against renaming the folder, but promises that "if a ticket's file is moved to another station's folder, the terminals name it and refuse to work until it's moved back". Rule 6 in NOTES.md only lets started food go uncounted if its order or its file was removed, and here neither was. The owner reported this same `mv` and this same harm as fault 3 of the housekeeping ticket (TICKET.md at 0b48c4f).

**What it did:** `show` exits with 0, prints "lost #1 fries of t1, since its file is gone", and orders #2. The fries are cooked again, and after t1 is served there's no spare and no waste. Moving 1.done back by hand is too late: the next `show` deletes it without a word.

### Known gaps that could hurt, for the owner to decide
These add to the seven above. Worst first:

1. **Copying a backup over the live kitchen gives a ticket two files, and nothing notices.** Order fries, `cp -a . ../backup`, start them, and `cp -a ../backup/. .`. With both 1.waiting and 1.cooking there, a second cook starts #1 while the first still has it. If they were finished before the copy, `cancel` says "caught ... before cooking" and "wasted: nothing". README.md only warns about an old book.
2. **Food that's abandoned at a closed station holds up an order for good.** Start t1's fries and leave. Move fries to the grill in the menu, and take the fryer off. Order fries for t2, and cancel t1. That withdraws t2's ticket from the grill, and gives her the fries at the fryer, where nobody cooks. `bin` refuses them, and canceling and ordering again reuses them. Someone has to start a cook at the fryer and call them done.
3. **A spare can make another table wait longer, and nobody is told.** Start t1's steak-salad+rare, and then move steak to the larder at 60 seconds. The same dish for t2 is due in 3 min. `cancel t1` gives her the slow steak, so she's due in 8, and `cancel` prints no delays.
4. **A cook who has left can still start a ticket.** Press Enter at an empty station, and then Ctrl-D, which has no effect yet. The next ticket is claimed, and the station exits at once. `cancel` then says "too late", and keeps as a spare food that nobody began.
5. **Deleting book.json between services can put a running cook out of order.** Order fries, amend to fries+no-salt and back, have a cook finish #3, serve it, and delete the book. After three new orders of fries, that cook starts #1 and then #3, though #2 is due first.

### Smaller things
- If a terminal withdraws, serves or bins a ticket just as its cook syncs it, the cook's screen gets two library warnings, that writes "will be lost" and to use `Disk.unlink`. Nothing is lost.
- A `chmod -R g+w` in the instant that book.json is saved fails that command with "access is denied". The change is made wholly or not at all, and the message says to run it again.

### What else I tried, and found right
- About 5,000 runs in 19 scenes that stop a real cook or terminal before each of its system calls, while another process claims, finishes, amends, cancels, bins, serves or takes a backup. No ticket was both caught and cooked, or started twice.
- About 230 odd names, each used at once for a station, component, modification, dish and order, and odd folders in stations/. Menus with repeated keys, wrong types, a BOM or CR LF. A dozen spellings of `--kitchen`, and a stations/ or book.json that's a link.
- Cooks in a real terminal, with Ctrl-Z, `fg`, `bg`, Ctrl-C, a resize and a hangup, and `show` piped into a station.
- 1,500 orders in a row with four cooks held to 32 open files. Each ticket was started once, and the cooks' memory and open files stayed level. With four screens looping on `show` over 40 orders, no `add` took over 30 ms.
- Three older builds, with both earlier forms of the book: their kitchens open, their terminals then refuse, and their cooks can still make new tickets.

I didn't try several users sharing a kitchen, a real power cut or a real change of the clock.
