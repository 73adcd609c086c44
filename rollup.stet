// Totals a hierarchy whose categories and items may sit under several parents. An item counts once
// toward every category above it, however many paths lead there.

pub module

part choosing, comparing, listing, names, narrowing, repeats, tree, tree_text
part proofs/groups_are_parts, proofs/narrowing, proofs/parts_add_up, proofs/repeats, proofs/tree

import graph
import unicode
import ./core/climb { climb }
import ./core/combinations {
  Group, are_groups, first_item, groups_of, is_group, positions_over, under_all,
}
import ./core/figures { are_right, figures_of, fits, is_right }
import ./core/gates {
  GatedItems, amount_behind, are_items_of, gate_of, items_by_gate, may_repeat_at,
}
import ./core/given {
  are_figures_of, has_category, has_flaw, has_good_names, is_loop, is_too_large, items_that_meet,
  meets,
}
import ./core/hierarchy { Hierarchy }
import ./core/proofs/behind
import ./core/proofs/counted { counted_items_add_up }
import ./core/proofs/lists { counted_once, sum_over_range }
import ./core/proofs/named { has_same_sums }
import ./core/proofs/overlap { gate_excess, item_excess, overlap_of }
import ./core/proofs/paths { all_is_within_top }
import ./core/proofs/search { are_all_within, search_is_exact }
import ./core/shape { FiledItem, Shape, are_distinct, are_some_before, top }
import ./core/sums
import ./core/under {
  amount_at, amount_of, amount_where, are_categories, counts_toward, is_item_under,
  is_only_under_chosen, is_under_any, marked, must_pass, numbers_where, only_under, under_any,
}

// A category with no parents is at the top level. Its parents may come later in the list.
pub data Category { name: Text, parents: List<Text> = [] }

// An item that's in no category counts only toward the whole hierarchy.
pub data Item { name: Text, amount: Int, categories: List<Text> }

// A category or an item, by name. A category and an item may have the same one.
pub type Member = category(Text) | item(Text)

pub fn Member.name(self) -> Str {
  match self {
    :category(name) | :item(name) => name
  }
}

// What's reported about a category. `own + children - overlap` is always `total`.
pub data Figures {
  // Every item under the category, counted once.
  total: Int,
  // The items that belong to it alone: every path to them from the top goes through this category.
  exclusive: Int,
  // The items that are filed directly under it.
  own: Int,
  // The sum of its children's totals.
  children: Int,
  // What `own + children` counts too often. An item that's in three children is here twice.
  overlap: Int,
}

pub type Problem =
  // Each of these categories is under the next, and the last is under the first.
  | category_loop(List<Text>)
  | duplicate_category(Text)
  | duplicate_item(Text)
  | unknown_parent(category: Text, parent: Text)
  | unknown_category(item: Text, category: Text)
  // There are more than 2^30 categories, or links between them.
  | too_many_categories
  // One of this category's figures doesn't fit in an Int. It's none for the whole hierarchy's.
  | overflow(category: Text?)

Problem is Shown {
  fn text(self) -> Text {
    match self {
      :category_loop(names) => {
        chain = (names + names.first_items(1)).map(name => safely_quoted(name)).join(" is under ")
        "the categories form a loop: {chain}"
      }
      :duplicate_category(name) => "there are two categories named {safely_quoted(name)}"
      :duplicate_item(name) => "there are two items named {safely_quoted(name)}"
      :unknown_parent(category, parent) => {
        link = "the category {safely_quoted(category)} is under {safely_quoted(parent)}"
        "{link}, which isn't a category"
      }
      :unknown_category(item, category) =>
        "the item {safely_quoted(item)} is under {safely_quoted(category)}, which isn't a category"
      :too_many_categories => "there are more than 2^30 categories, or links between them"
      :overflow(category) => {
        place = if category is some(name) { safely_quoted(name) } else { "the whole hierarchy" }
        "a figure of {place} (total, exclusive, own, children or overlap) doesn't fit in an Int"
      }
    }
  }
}

// A hierarchy that has been checked and totaled. It doesn't change once it's made.
pub type Rollup { hierarchy: Hierarchy, by_number: List<Figures> }
  claim are_right(@by_number, @hierarchy.shape)

pub fn Rollup.new(categories: [Category], items: [Item]) -> Rollup fails Problem {
  claim terminates

  // That adds in 128 bits, which would take over 2^64 amounts to overflow.
  claim never panics except [sums.add]

  // Each given category has the right figures, as does the whole, and no other name has any.
  claim if succeeds {
    every category in categories {
      result.figures(category.name) is some(figures)
        and are_figures_of(figures, categories, items, category.name)
    }
  }

  claim if succeeds { are_figures_of(result.whole(), categories, items, none) }
  claim if succeeds {
    every name: Text {
      has_category(categories, name) or result.figures(name) is none
    }
  }

  // The claims of `explain` and `tree` are about the hierarchy that's kept, so it has to be this
  // one.
  claim if succeeds { result.hierarchy.stands_for(categories, items) }

  // Bad names and loops are always refused, and a refusal names something that's really wrong.
  claim if succeeds { has_good_names(categories, items) }
  claim if succeeds {
    every names: List<Text> { not is_loop(categories, names) }
  }

  claim if fails problem {
    if problem is :overflow(place) {
      is_too_large(categories, items, place)
    } else {
      has_flaw(categories, items, problem)
    }
  }

  hierarchy = Hierarchy.new(categories, items)
  prove every names: List<Text> { not is_loop(categories, names) } by {
    hierarchy.rules_out_loop(categories, items, names)
  }

  prove every number in 0..hierarchy.names.size {
    has_same_sums(hierarchy, categories, items, number)
  } by {
    named.sums_agree(hierarchy, categories, items, number)
  }

  by_number = figures_of(hierarchy.shape) catch e { fail :overflow(hierarchy.name_of(e.category)) }
  Rollup { hierarchy, by_number }
}

// Returns none if there's no such category.
pub fn Rollup.figures(self, category: Str) -> Figures? {
  claim never panics
  claim (result is not none) == @hierarchy.numbers.has(category)
  claim if result is some(figures) {
    is_right(figures, @hierarchy.shape, @hierarchy.numbers[category])
  }

  @by_number[try @hierarchy.numbers.get(category)]
}

// The figures of the whole hierarchy, as if it were one more category above the top-level ones.
pub fn Rollup.whole(self) -> Figures {
  claim never panics
  claim is_right(result, @hierarchy.shape, top)

  @by_number[top]
}
