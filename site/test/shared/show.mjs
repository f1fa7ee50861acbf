// Tries in show 412, for the scripts to share. They're those of src/helpers.tests.
export const guess = { along: 110, height: 116 }

// These earn 272.
export const wholeShow = [guess, { along: 150, height: 140 }, guess, guess, guess]

// Code for the page to run, which stores these as the show's tries.
export const remembering = spots =>
  `localStorage.setItem("junk-pile-tries/412", '${JSON.stringify({ spots, turn: 1 })}')`
