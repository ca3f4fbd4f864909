# navdb

A stand-in for an old network-model database, as SPEC.md describes.
