# Notes

## Open questions about the spec
- **What is "an unwanted" class?** Here it's any other class that lives, even one that's kept under
  another name, since the two couldn't be sorted into their own vials.
- **When could the following generation emerge?** The spec gives no times. Here it's twice the
  fastest egg-to-adult time at the vial's temperature. A lab with faster flies needs shorter times.
- **When is a cross falling short?** Here it's when the flies in hand, and those that its vials are
  still expected to give, won't be enough on the day that they're needed.

## Rules that must always hold
1. The fractions of a cross's offspring are exact, and add up to one before the classes that die are
   removed.
2. I'm never told to select a class that looks the same as one that I don't want. The markers that
   I'm given fit my class and no other.
3. I'm never told to collect from a vial, and can't log flies from it, once the following generation
   could have emerged.
4. No fly is counted as a parent twice, or after it has grown too old.
5. If I follow the bench list, both parents of each cross are ready together, and a cross that falls
   short is restarted.
6. What I've logged is never lost or half written, even if two commands run at once.
