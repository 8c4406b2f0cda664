data OldRow { day: Weather }
OldRow is Bytes { is_saved = true }

data NewRow { day: Forecast }
NewRow is Bytes { is_saved = true }

test "a forecast day that was saved as a Weather keeps its rain and snow" (day: Weather) {
  Weather { low, high, rain, snow } = day
  expect bytes.try_decode<NewRow>(bytes.encode(OldRow { day }))?.day
    == Forecast { low, high, rain, snow }
}
