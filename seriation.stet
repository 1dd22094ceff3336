// Recovers a hidden linear order from pairwise similarities, so that likeness fades with
// separation, and says where that order is undetermined.

pub module

import ./src/similarities as tables

pub type Item = tables.Item
pub type Similarities = tables.Similarities
pub type TableError = tables.TableError
