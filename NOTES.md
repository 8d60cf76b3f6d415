# Notes

## Open questions
SPEC.md is a short brief. These are the choices that the owner is most likely to want changed.
- **Which crystal?** It's simple cubic, with six neighbors to a site, and its faces wrap around.
- **What is "attraction strength"?** It's how much lower the energy of a pair of like neighbors is
  than that of an unlike pair, in meV. Temperatures are in kelvins. A negative attraction would
  order the ingredients and not separate them, so it's refused.
- **Which swaps are accepted?** Kawasaki's rule: a swap that changes the energy by ΔE has a chance
  of 1 / (1 + exp(ΔE / kT)). Metropolis's rule has the same equilibrium, but it always accepts a
  swap that costs nothing, so lone atoms would march in step with the order of the sweep.

## Rules that must always hold
1. Every sample keeps exactly its starting number of each ingredient, which is the number I asked for.
2. At zero temperature, no swap that raises the energy is accepted.
3. Any one sample matches the plain version exactly when both are given the same random choices.
4. The samples are separate experiments: none shares its luck with another, so I can trust the error bars.
5. The temperature means what it says: left long enough, a sample follows Boltzmann's distribution.
6. The same options give me the same results, on any number of cores.
7. The numbers and pictures that I'm shown are those of the crystal that was simulated.
