import /src/command { parse }

test "a deal's command reads back as that deal" {
  deal: Deal = each(:buy(:pot), :sell(:oven), :trade(:back), :hire(:dee, :stove), :dismiss(:eli))
  expect parse(command_for(deal)) == :deal(deal)
}
