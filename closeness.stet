// Builds one hierarchy from partial trees, and from answers about which of three items is the odd
// one out.

pub module

import ./core/opinion
import ./core/statement
import ./core/tangle
import ./core/tree

pub type Branch = tree.Branch
pub type Citation = opinion.Citation
pub type Content = opinion.Content
pub type Opinion = opinion.Opinion
pub type RepeatedItem = statement.RepeatedItem
pub type Statement = statement.Statement
pub type Tangle = tangle.Tangle
pub type Tree = tree.Tree
