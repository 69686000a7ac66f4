# Notes

## Rules that must always hold
1. A ticket is either caught before cooking or acknowledged as started, and never both.
2. No two cooks work on one ticket, and nothing is cooked twice because a waiter tried again.
3. A dish is ready only when all of its components are finished, and are what the latest accepted order asks for.
4. A guest never gets reused food unless every modification matches, and one portion never goes to two guests.
5. Whatever an accepted order needs gets cooked, even if a terminal or a station dies or the power fails.
6. Food that was started is served, kept as a spare or counted as waste. It never just disappears, with three exceptions that may leave it uncounted: removing an order from book.json, deleting a ticket's file, and restoring a backup after moving a station's folder. The last can also get food cooked twice, since a ticket with files at two stations goes by its own station's.
7. No menu edit changes or removes a dish that a guest has ordered and still asks for.
8. A spare is never reused once the menu's time has passed since it was finished. Nor is stale food, even if a cook has finished it since.
9. Binned food is never served or reused, and counts as waste exactly once, even if a terminal dies or the power fails.
10. No two components share a place, and a component that an order keeps never loses its own.
11. Cooks start waiting tickets in the order of their places, which is the order that due times assume.
12. Adding never takes a dish or any food away from an order, and never makes another table wait longer.
13. Adding never undoes another waiter's change, even one that's made at the same moment.
14. A started ticket is never started again, or called caught, because it has a second file at its station.

## Other rules
- An order's dishes are served together, and its name is free again once it's served or canceled.
- `order` with the name of an open order changes nothing if the dishes are the same, and is refused if they aren't. An amendment to the dishes that an order has already makes no new revision.
- A typed dish that the order already has, with the same name and the same set of modifications, keeps the components that it was ordered with. The first copy that's typed is paired with the order's first, and so on. A further copy, or one with other modifications, goes by today's menu, and if that refuses it the order is unchanged.
- `add` is the amendment that lists the order's dishes as they are in its turn, and then the added ones, which all go by today's menu. So the order's own portions of one food may change dishes, as in any amendment. It checks for a repeat first, even of a dish that has since left the menu, and then the dishes, the name and the revision.
- A new order's revision is one above the highest that any closed order had, so `--revision` can't mistake it for an earlier order of that name.
- An amended order keeps the matching tickets that are furthest along, and the dishes that are listed first get the best of them. Of waiting tickets, the best is the earliest in line. The ones that it gives up are listed furthest along first, and then by number.
- Each component has a place in its station's line, and a new order's join the back, as listed. It keeps that place whatever fills it: its first ticket, a spare, or a ticket that replaces a lost or binned one.
- The components that an amendment gives up, started or not, pass their places to its new ones at the same station, the earliest to the first listed. Further new ones join the back. Places that are left over are gone, as are a canceled or served order's.
- A component's station is the one that its dish was ordered with, even if its food comes from another since the menu was edited.
- In a kitchen from before there were places, each component is placed by its ticket's number, ahead of any that join later. One that a dead terminal left without a ticket joins the back.
- A cook takes abandoned tickets first, and then the waiting one with the earliest place. One who comes free in the middle of an amendment may take the next. A damaged ticket's file is placed by its number, and stops the cook who gets to it.
- What a cook types at an idle station counts once a ticket comes, unless the input has ended by then. The station reads at most 16 MiB ahead to find that end, so that endless input can't fill its memory.
- `amend`, `add` and `bin` give the delay of each other open order whose due time they changed, in whole minutes as shown, oldest first.
- `bin` throws away finished food, an order's or a spare. The order gets the same component again, as it was ordered, and keeps its revision and its other food. A number that's typed twice counts once. If any isn't such food, it names the first that was typed, and bins none.
- Binning a spare takes no food from the order that gave it up, so that order isn't shown. A number that doesn't fit in 64 bits is a wrong command line.
- Started food is always finished, even if nobody wants it, unless it's binned as stale. If its cook leaves, another takes it over within 2 seconds of being free.
- Food that's still cooking may be reused, as finished food may. Modifications are matched for each component, and not for the whole dish.
- A spare goes to the oldest order whose own ticket for that food hasn't been started. Food is never taken from an order that still wants it.
- Food's times are when its cook started it and finished it. Changing the files' permissions or owner, or hard-linking them, alters neither, and nor does a takeover. Food that an older build's station cooked may count as older than it is, but never as fresher than its file's change time.
- A spare that's expired or stale is binned by the next terminal command, by that command's menu and the ticket's own cooking time. Food that an order still wants is kept, however old it is.
- Unfinished food that's binned no longer counts in the due times. A cook who still has it is told on finishing that it's lost.
- Times are rounded up to whole minutes. They assume the menu's number of cooks, and that a late cook is about to finish.
- A ticket's files rank as draft, waiting, withdrawn, cooking and done, and the last that it has counts. The others stay until the ticket leaves the book.
- While a ticket in the book is missing from its own station's folder, but has a file anywhere else under stations/, each terminal command that uses the book exits with 1, and deletes and orders nothing. It names the ticket, its station and the folder, such as deep/fryer, or stations/ for the top. The search follows no link, and fails if it can't read a folder. If the ticket's own folder has it too, a file directly in another station's is deleted, and any other is left alone.
- A ticket whose file was removed is reported as lost, and ordered again if it's still wanted. It counts as waste only if it was a spare, since nothing else says that it was started.
- A ticket's file whose number isn't in the book, as when its order was removed from book.json, is deleted even if it's cooking.
- A command that's run again needn't repeat its answer. `amend` doesn't give the delay or the waste again, `serve` says that there's no such order, `bin` refuses the numbers, `add` says that the dishes were added already, and `add --revision` says that the order has changed.
- The next terminal command finishes a dead terminal's work, so until then an accepted order may not reach the cooks. A terminal that's stopped during its turn, as by Ctrl-Z, holds up the others with no message.
- What a command finishes for an earlier one, or bins, goes to standard error after "meanwhile:".
- Editing the menu doesn't change the tickets of open orders. So a cook can still start at a station that has left the menu, as long as it has an unfinished ticket. While the menu can't be read, no command starts.
- A station's folder can't be a symbolic link. While a station on the menu has one, the terminals and that station refuse to work. So do the terminals if it leads a ticket in the book to another station's folder.
- If book.json is damaged, or older than the tickets, the terminals refuse to work until it's mended. It counts as damaged if it has lost one of its top-level fields, if a count is above 2^62, if two tickets share a number or two components a place, or if such a number or place is still to be issued.
