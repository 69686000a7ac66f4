# Notes

## Open questions about the spec
None.

## Rules that must always hold
1. A ticket is either caught before cooking or acknowledged as started, and never both.
2. No two cooks work on one ticket, and nothing is cooked twice because a waiter tried again.
3. A dish is ready only when all of its components are finished, and are what the latest accepted order asks for.
4. A guest never gets reused food unless every modification matches, and one portion never goes to two guests.
5. Whatever an accepted order needs gets cooked, even if a terminal or a station dies or the power fails.
6. Food that was started is served, kept as a spare or counted as waste. It never just disappears, except that removing an order from book.json, or deleting a ticket's file, may leave started food uncounted.
7. No menu edit changes or removes a dish that a guest has ordered and still asks for.
8. A spare is never reused once the menu's time has passed since it was finished.

## Other rules
- An order's dishes are served together, and its name is free again once it's served or canceled.
- `order` with the name of an open order changes nothing if the dishes are the same, and is refused if they aren't. An amendment to the dishes that an order has already makes no new revision.
- A typed dish that the order already has, with the same name and the same set of modifications, keeps the components that it was ordered with. The first copy that's typed is paired with the order's first, and so on. A further copy, or one with other modifications, goes by today's menu, and if that refuses it the order is unchanged.
- A new order's revision is one above the highest that any closed order had, so `--revision` can't mistake it for an earlier order of that name.
- An amended order keeps the matching tickets that are furthest along, and the dishes that are listed first get the best of them.
- A station takes abandoned tickets first, and then the oldest. So a remake goes to the back, and never delays another order.
- Started food is always finished, even if nobody wants it. If its cook leaves, another takes it over within 2 seconds of being free.
- Food that's still cooking may be reused, as finished food may. Modifications are matched for each component, and not for the whole dish.
- A spare goes to the oldest order whose own ticket for that food hasn't been started. Food is never taken from an order that still wants it.
- Food's times are when its cook started it and finished it. Changing the files' permissions or owner, or hard-linking them, alters neither, and nor does a takeover. Food that an older build's station cooked may count as older than it is, but never as fresher than its file's change time.
- A spare expires after the menu's `spare_seconds`, and is binned by the next terminal command. Food that an order still wants is never binned.
- Times are rounded up to whole minutes. They assume the menu's number of cooks, and that a late cook is about to finish.
- While a ticket in the book is missing from its own station's folder, but has a file in another's, each terminal command that uses the book exits with 1, and deletes and orders nothing. It names the ticket and both stations. If its own folder has it too, the other file is deleted.
- A ticket whose file was removed is reported as lost, and ordered again if it's still wanted. It counts as waste only if it was a spare, since nothing else says that it was started.
- A ticket's file whose number isn't in the book, as when its order was removed from book.json, is deleted even if it's cooking.
- A command that's run again needn't repeat its answer. `amend` doesn't give the delay or the waste again, and `serve` says that there's no such order.
- The next terminal command finishes a dead terminal's work, so until then an accepted order may not reach the cooks. A terminal that's stopped during its turn, as by Ctrl-Z, holds up the others with no message.
- What a command finishes for an earlier one, or bins, goes to standard error after "meanwhile:".
- Editing the menu doesn't change the tickets of open orders. So a cook can still start at a station that has left the menu, as long as it has an unfinished ticket. While the menu can't be read, no command starts.
- A station's folder can't be a symbolic link. While a station on the menu has one, the terminals and that station refuse to work. So do the terminals if it leads a ticket in the book to another station's folder.
- If book.json is damaged, or older than the tickets, the terminals refuse to work until it's mended. It counts as damaged if it has lost one of its top-level fields, if a count is above 2^62, if two of its tickets share a number, or if one has a number that's still to be issued.
