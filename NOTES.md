# Notes

## Open questions
- **Is rationing city-wide, or by filling point?** Allowances are per filling point, so each one's
  water is shared among the buildings that it serves. Two points can end at different days of supply.
- **How much does a resident use?** The spec doesn't say. Everyone counts as 135 liters a day, the
  Indian planning norm for cities, so a building gains nothing by using its water faster.
- **Who checks what caretakers report?** Nobody does. Anyone may sign up, and levels, residents and
  addresses are taken on trust. Dispatchers can see, correct and remove any building.

## Rules that must always hold
1. A trip is never assigned more than its tanker carries.
2. A building is never assigned more than its tank is estimated to have room for.
3. Asking twice never improves a building's place.
4. Rationing cuts the best-supplied buildings first.
5. No water is booked beyond a filling point's allowance for the day.
6. Every liter that's cut from a delivery is explained.
7. A tanker is never booked into a lane that's too narrow for it, or for two trips at once.
