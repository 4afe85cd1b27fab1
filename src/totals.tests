fn fields_in(list: Str) -> Text {
  (parse_fields(list) else return "refused").map(field => field.name).join(" ")
}

test fields_in {
  "city,month"      => "city month"
  "category,brand,product,country,city,customer,month" => "category brand product country city customer month"
  ""                => "refused"
  ","               => "refused"
  "city,"           => "refused"
  "city, month"     => "refused"
  "City"            => "refused"
  "name"            => "refused"
  "city,month,city" => "refused"
}
