// What the monkeys and the visitors are called.

const monkey_names = """
  Mango Pip Tamarind Biscuit Juno Nutmeg Ziggy Clove Momo Fig Pickle Saffron Bongo Lychee Tuck
  Papaya Rascal Ginger Kiki Sago Bandit Olive Peanut Yuzu Dodger Cashew Mochi Pepper Fagin Guava
  Taro Minx Sesame Coco Raffles Plum Wicket
  """.words()
  .list()
  .map(name => Text(name))

const visitor_names = """
  Ada Bram Carmen Dev Elif Femi Greta Hugo Ines Jun Kofi Lena Mateo Nadia Omar Priya Quinn Rosa Sven
  Tomo Uma Viktor Wen Ximena Yusuf Zoe Anil Bea Cyrus Dara Emeka Freya Gus Hana Ivo Jade Kai Lucia
  Milo Noor Otto Paloma Rafi Suki Theo Una Vera Wayan Yara Zeke Alba Boris Cleo Diego Esme Finn Gita
  Harun
  """.words()
  .list()
  .map(name => Text(name))

// Names are handed down, long after their last bearer has gone.
pub fn of_monkey(birth_number: Int) -> Str { monkey_names[birth_number % monkey_names.size] }

pub fn of_visitor(id: Size) -> Str { visitor_names[id % visitor_names.size] }
