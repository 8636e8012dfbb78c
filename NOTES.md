# Notes

## Open questions
- SPEC.md doesn't say what the search's budget counts. Here it counts different kitchen states and
  not seconds, so a search gives the same answer on every machine.
- SPEC.md doesn't say whether cooks who go round a loop forever have ruined dinner. Here they
  haven't: it's a deadlock only when somebody has work left and nobody can move.

## Rules that must always hold
1. Replaying a schedule always gives the same dinner.
2. I pay one interruption when I switch away from a cook who could carry on, and never otherwise.
3. The solution that I'm shown really ruins dinner, in exactly par interruptions.
4. No schedule beats par, and no schedule ruins a kitchen that the game calls safe.
5. A search that runs out of budget says that par is unknown. It never guesses.
6. Two cooks never hold the same tool.
7. A level with a few cooks and a few million states is solved in seconds.
