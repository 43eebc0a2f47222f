# Notes

## Open questions about the spec
- **Which way does the change go?** Change usually goes from seller to customer, and the spec sends
  it to the seller. Here it's the small money that the customer pays for the loaf.
- **Do the seller and the customer have favors?** The rule for a pass has no exceptions, so each has
  one, like everybody else. A loaf that's handed back to the seller uses hers up, and the change
  then has no way home.
- **Does the school take a slice of the change?** Here it doesn't. Cargo only affects bread.

## Rules that must always hold
1. A pass works exactly when the two boats are side by side and the receiver still has a favor to
   give. A refused pass costs me nothing.
2. Nobody does two favors in one errand, and delivery doesn't give any favors back.
3. Routes never cheat. A boat is where its route said it would be, whatever I do, and it never
   jumps, crosses a house or shares a square with another boat.
4. Every seed allows a round trip, and the same seed always gives the same map.
5. I'm a loaf until the customer has me, and the change from then on. I only win by reaching the
   seller as the change.
6. The game never tells me that I'm stranded while there's still a way.
