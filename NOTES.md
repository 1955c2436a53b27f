# Notes

## Open questions about the spec
- **How does the balance know that it's overloaded, if the stability test never sees the true load?** No noisy signal can tell a load just over the capacity from one just under it. So the pan has an ideal overload switch, which is wired to the display and not to the test. A real switch has a margin, which isn't modeled.
- **What is the right reading for an evaporating sample?** Here it's the sample's mass at the moment of the reading, and not its mass when it was put on the pan. So a filter's lag counts against it, but the mass that was lost while waiting doesn't.
- **How far off is wrong?** More than a tolerance, which is two display steps unless the user sets it.
- **Does only the first stable mark count?** No. An operator may copy the display whenever the mark is lit, so every reading of a weighing is judged.

## Rules that must always hold
1. A displayed weight is a whole multiple of the display step.
2. An overloaded pan never shows as stable.
3. The stability test never sees the true load.
4. A candidate with any false approval in the trials is never recommended.
5. Every approval of a wrong reading is reported, and no right reading is reported as wrong.
6. Every candidate gets the same weighings, and the same seed gives the same weighings again.
