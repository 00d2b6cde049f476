// Small seasons for tests. Each field holds a file's rows, with semicolons between them.
import time
import ./input { Sheet }
import ./season { Season }

pub data Sample {
  yards: Text = "Home,100",
  quarantines: Text = "",
  contracts: Text = "Almonds,Grove,2027-03-10,2027-03-20,100,1",
  trucks: Text = "Flatbed,100,Home,30,30",
  downtime: Text = "",
  travel: Text = "Home,Grove,60",
  nights: Text = "2027-03-01,20:00,06:00",
  limits: Text = "2,6,3,3",
  moves: Text = "",
  from: Text? = none,  // the night to replan from
}

// One truck has plenty of room and time for one bloom.
pub fn february() -> Sample {
  Sample {
    yards: "Home,60",
    contracts: "Almonds,Grove,2027-02-11,2027-02-21,60,1",
    trucks: "Flatbed,120,Home,30,30",
    nights: "2027-02-01,20:00,06:00",
  }
}

// A replan to fill in with contracts and moves. Hives may not come early or stay late.
pub fn mid_february() -> Sample {
  Sample {
    trucks: "Flatbed,120,Home,20,10",
    nights: "2027-02-01,20:00,06:00",
    limits: "2,4,0,0",
    from: "2027-02-15",
  }
}

pub fn Sample.text_of(self, sheet: Sheet) -> Text {
  rows = match sheet {
    :yards => "yard,hives;{@yards}"
    :quarantines => "yard,first_day,last_day;{@quarantines}"
    :contracts => "contract,orchard,first_day,last_day,hives,priority;{@contracts}"
    :trucks => "truck,capacity,base,load_minutes,unload_minutes;{@trucks}"
    :downtime => "truck,first_night,last_night;{@downtime}"
    :travel => "from,to,minutes;{@travel}"
    :nights => "from,dusk,dawn;{@nights}"
    :limits => "rest_nights,max_moves,days_early,days_late;{@limits}"
    :moves => "night,truck,from,to,hives;{@moves}"
  }

  rows.replace(";", "\n")
}

pub fn Sample.season(self) -> Season {
  from = @from.map(date => (time.Date.parse(date) else panic("a date")).day_number())
  input.read_season(sheet => @text_of(sheet), from)
}

// The number of this day of March 2027. It may run over into the months around it.
pub fn march(day: Int) -> Int {
  time.Date { year: 2027, month: 3, day: 1 }.day_number() + day - 1
}
