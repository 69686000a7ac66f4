# Notes

## Rules that must always hold
1. A ticket is either caught before cooking or acknowledged as started, and never both. A second file at its station never gets a started ticket called caught, or started again.
2. No two cooks work on one ticket, and nothing is cooked twice because a waiter tried again.
3. A dish is ready only when all of its components are finished, and are what the latest accepted order asks for.
4. A guest never gets reused food unless every modification matches, and one portion never goes to two guests.
5. Whatever an accepted order needs gets cooked, even if a terminal or a station dies or the power fails.
6. Food that was started is served, kept as a spare or counted as waste, exactly once, even if a terminal dies or the power fails. There are three exceptions, which may leave it uncounted: removing an order from book.json, deleting a ticket's file, and restoring a backup after moving a station's folder. The last can also get food cooked twice, since a ticket with files at two stations goes by its own station's.
7. No menu edit changes or removes a dish that a guest has ordered and still asks for.
8. Binned food is never served or reused. An expired or stale spare is never reused, even if a cook has finished it since.
9. Cooks start waiting tickets in the order of their places, which is the order that due times assume. No two components share a place, and a component that an order keeps never loses its own.
10. Adding never takes a dish or any food away from an order, never makes another table wait longer, and never undoes another waiter's change, even one that's made at the same moment.

## Other rules

### Orders
- An order's name is free again once it's served or canceled. A new order's revision is one above the highest that any closed order had, so `--revision` can't mistake it for an earlier order of that name.
- `order` with the name of an open order changes nothing if the dishes are the same, and is refused if they aren't. An amendment to the dishes that an order has already makes no new revision.
- A typed dish that the order already has, with the same name and the same set of modifications, keeps its components even if it has left the menu. Copies are paired in order. Any other dish goes by today's menu, and if that refuses it the order is unchanged.
- An amended order keeps the matching tickets that are furthest along, and the dishes that are listed first get the best of them. Of waiting tickets, the best is the earliest in line. The ones that it gives up are listed furthest along first, and then by number.
- `add` is the amendment that lists the order's dishes as they are in its turn, and then the added ones, which all go by today's menu. So the order's own portions of one food may change dishes. It checks for a repeat first, and then the dishes, the name and the revision.
- An `add` without `--revision` is a repeat if an earlier `add` of either form gave this order just the same dishes, as many of each, in any sequence. That holds until the order is closed, even if they've been amended away, and the refusal says which revision to give. Dishes from `order`, `amend` or an older build's `add` don't count.
- `bin` takes an order's finished food or a finished spare. The order gets the same component again, as it was ordered, and keeps its revision. A spare's old order isn't shown. A number that's typed twice counts once, the refusal names the first wrong one, and one that doesn't fit in 64 bits is a wrong command line.
- A command that's run again needn't repeat its answer. `amend` doesn't give the delay or the waste again, `serve` says that there's no such order, `bin` refuses the numbers, `add` says that the dishes were added already, and `add --revision` says that the order has changed.

### Places and times
- A new order's components join the back of their stations' lines, as listed. Each keeps its place whatever fills it: its first ticket, a spare, or a ticket that replaces a lost or binned one. Its station is the one that it was ordered with, even if its food comes from another.
- The components that an amendment gives up, started or not, pass their places to its new ones at the same station, the earliest to the first listed. Further new ones join the back. Places that are left over are gone, as are a closed order's.
- In a kitchen from before there were places, each component is placed by its ticket's number, ahead of any that join later. One that a dead terminal left without a ticket joins the back.
- Due times are rounded up to whole minutes. They assume the menu's number of cooks, and that a late cook is about to finish.
- `amend`, `add` and `bin` give the delay of each other open order whose due time they changed, in whole minutes as shown, oldest first.

### Cooks
- New tickets appear in the order of their places, but a cook who comes free in the middle of an amendment may take the next. A damaged ticket's file is placed by its number, and stops the cook who gets to it.
- Started food is always finished, even if nobody wants it, unless it's binned as stale. If its cook leaves, another takes it over within 2 seconds of being free, and its time doesn't start again.
- What a cook types at an idle station counts once a ticket comes. If the input has ended by then, the station claims nothing, and exits with 0 within 2 seconds. It reads at most 16 MiB ahead to find that end.
- A cook can start at a station that has left the menu, as long as it has an unfinished ticket.

### Spares
- A spare goes to the oldest order whose own ticket for that food hasn't been started. Food that an order still wants is never taken from it, however old it is.
- The next terminal command bins an expired or stale spare, by that command's menu and the ticket's own cooking time. If it's unfinished, it no longer counts in the due times, and a cook who still has it is told on finishing that it's lost.
- Food never counts as fresher than its file's modification time or its change time.

### Files
- A ticket's files at its station rank as draft, waiting, withdrawn, cooking and done, and the last that it has counts. The others stay until the ticket leaves the book.
- A moved ticket stops each command that uses the book before it deletes or orders anything. The refusal names the ticket, its station and the folder, such as deep/fryer, or stations/ for the top. The search follows no link, and fails if it can't read a folder. If the ticket's own folder has it too, a file directly in another station's is deleted, and any other is left alone.
- A ticket whose file was removed is reported as lost, and ordered again if it's still wanted. It counts as waste only if it was a spare, since nothing else says that it was started.
- A station's folder can't be a symbolic link. While a station on the menu has one, the terminals and that station refuse to work. So do the terminals if it leads a ticket in the book to another station's folder.
- While the menu can't be read, no command starts.
- The book counts as damaged if it has lost a top-level field, if a count is above 2^62, if two tickets share a number or two components a place, if such a number or place is still to be issued, or if a ticket isn't for its dish's food.

### Terminals
- A dead terminal's accepted order may not reach the cooks until the next terminal command. What that command finishes or bins goes to standard error.
- A terminal that's stopped during its turn, as by Ctrl-Z, holds up the others. One that has waited 10 seconds says that it's waiting for the lock, and goes on waiting.
