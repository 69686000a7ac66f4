# Notes

## Open questions about the spec
- **May food that's still cooking be reused?** The spec only names finished components. Here it may, under the same rule of an exact match, since it will be finished anyway and would otherwise be cooked twice.
- **How long does unwanted food stay fit to reuse?** The spec doesn't say. The menu has to give a time, and after that the food is binned.

## Rules that must always hold
1. A ticket is either caught before cooking or acknowledged as started, and never both.
2. No two cooks work on one ticket, and nothing is cooked twice because a waiter tried again.
3. A dish is ready only when all of its components are finished, and are what the latest accepted order asks for.
4. A guest never gets reused food unless every modification matches, and one portion never goes to two guests.
5. Whatever an accepted order needs gets cooked, even if a terminal or a station dies or the power fails.
6. Food that was started is served, kept as a spare or counted as waste. It never just disappears.
