# Three members named only their favorite, so the old tally never counted their ballots.
vote: Which build system?
options: meson, cmake, discuss
ann: meson
bo: meson
cy: meson
dee: cmake > meson > discuss
eli: cmake > meson > discuss
