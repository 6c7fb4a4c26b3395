// What a list of definitions keeps beside it, and lemmas about that.
part of naming

// The map gives the index of each name's first definition.
spec fn is_index(indexes: Map<Text, Size>, list: [Definition]) -> Bool {
  (every name, index in indexes { index < list.size and list[index].name == name })
    and every index, definition in list {
      indexes.get(definition.name) is some(first) and first <= index
    }
}

proof fn index_finds_names(indexes: Map<Text, Size>, list: [Definition], count: Int) {
  require is_index(indexes, list), 0 <= count <= list.size
  claim every name: Text {
    defines(list[..count], name) == (indexes.get(name) is some(first) and first < count)
  }
}
