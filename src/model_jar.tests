// The jar of one kept class, a fly at a time. It shares no code with the program.

// The class is named `kept`. Its vials can be collected from on days 17 through 33.
pub data Jar { is_female: Bool, is_goal: Bool, flies: List<Fly> = [] }

// A male can breed whatever he was kept for, and a female only if she was kept as a virgin.
pub data Fly { day: Int, can_breed: Bool }

const hold = 2

pub fn Jar.scheme(self) -> Text {
  first = """
    hold {hold}
    cross first at=18
      virgins 5 stock +
      males 3 stock +/Y
      keep {if @is_goal { "100 " } else { "" }}kept: {if @is_female { "+" } else { "+/Y" }}
    """
  if @is_goal { return first }

  """
    {first}
    cross second
      virgins 1 {if @is_female { "from kept" } else { "stock +" }}
      males 1 {if @is_female { "stock +/Y" } else { "from kept" }}
      keep 9 product: +
    """
}

pub fn Jar.add(edit self, count: Int, today: Int) {
  @flies.grow_by(count, Fly { day: today, can_breed: not (@is_female and @is_goal) })
}

fn Jar.counts(self, fly: Fly, today: Int) -> Bool {
  @is_goal or (fly.can_breed and today - fly.day <= hold)
}

pub fn Jar.in_hand(self, today: Int) -> Int { @flies.count(fly => @counts(fly, today)) }

// Takes the oldest in hand, or just those of the day `only`, and of one day's flies the virgins
// first. If there are too few, it takes none and returns false.
pub fn Jar.remove(edit self, count: Int, today: Int, only: Int? = none) -> Bool {
  var left = List<Fly>(), missing = count
  for fly in @flies.sorted_by(each => (each.day, not each.can_breed)) {
    is_meant = @counts(fly, today) and (only is none or only == fly.day)
    if missing > 0 and is_meant { missing -= 1 } else { left.push(fly) }
  }

  if missing > 0 { return false }
  @flies = left
  true
}
