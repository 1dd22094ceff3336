# seriation
A Stet package that recovers a hidden linear order from pairwise similarities, as SPEC.md describes.
