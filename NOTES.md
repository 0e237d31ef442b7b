# Notes

## Open questions
SPEC.md is a short brief, so these were decided here. The owner should confirm them.
- **How much space does each format have?** The fine print may take 160 columns on a banner, 480 on a shelf card and 4,000 in a listing. A Hangul syllable takes two columns.
- **Who approves legal sentences?** Reviewers do. No wording comes built in.
- **Must stores sign in?** No. A released edition is an advertisement, so anyone may fetch it.
- **How does the carrier's billing round?** Here a month's interest and a percentage discount are rounded down to a won, and the last installment takes up the difference.

## Rules that must always hold
1. Every condition that I have to meet to get the headline price is in the edition that I'm reading. If one can't be, the edition is withheld.
2. My monthly payments add up to the advertised total, in whole won.
3. I'm never shown an offer once a discount that it relies on has closed.
4. The fine print has only approved sentences, and fits its space without being cut.
5. Stores get only what a reviewer saw and released, and nobody releases their own draft.
