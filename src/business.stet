// Businesses, and the trades that they belong to.
import unicode
import server/store

pub type TradeName = Text
  where not it.is_blank() and it.char_count() <= 40, "Enter a trade of up to 40 characters."

pub data TradeIndexes { name: store.Index<Text> }

// If a trade were listed twice, rivals could each be "the only one".
pub TradeIndexes is store.Indexes<Text, TradeName> {
  fn add_keys(edit self, _id: Text, name: TradeName) { @name.add_unique(unicode.name_key(name)) }
}

// How often a trade has been renamed, and how often a business has joined or left it. These show a
// change even after it has been changed back.
pub data TradeChanges { renames: Int = 0, moves: Int = 0 }

pub type BusinessName = Text
  where not it.is_blank() and it.char_count() <= 80, "Enter a name of up to 80 characters."

pub data Business { name: BusinessName, trade_id: Text }

pub data BusinessIndexes { name: store.Index<Text>, trade: store.Index<Text> }

pub BusinessIndexes is store.Indexes<Text, Business> {
  fn add_keys(edit self, _id: Text, business: Business) {
    @name.add_unique(unicode.name_key(business.name))
    @trade.add(business.trade_id)
  }
}
