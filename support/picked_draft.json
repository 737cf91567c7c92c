{"id":"18b6d6d3-d8f1-49ff-86a0-09f9274dab14","place":"/report#report","path":"/report","key":"1[[[\"look\",\"day\"],\"{\\\"kind\\\":\\\"parsed\\\",\\\"isOptional\\\":false,\\\"names\\\":[],\\\"parts\\\":[],\\\"rowKey\\\":null,\\\"hasPassword\\\":false}\",[0,\"\",\"\",null,false,[]],[0,\"2027-03-01\",\"2027-03-01\",null,false,[]]]]","presets":[[["look","day"],"{\"kind\":\"parsed\",\"isOptional\":false,\"names\":[],\"parts\":[],\"rowKey\":null,\"hasPassword\":false}",[0,"","",null,false,[]],[0,"2027-03-01","2027-03-01",null,false,[]]]],"changes":[[["bridge_id"],"{\"kind\":\"text\",\"isOptional\":true,\"names\":[],\"parts\":[],\"rowKey\":null,\"hasPassword\":false}",[5,"","",null,false,[]],[1,"Mill Creek · B-1","BRIDGE",null,false,[]]],[["look","day"],"{\"kind\":\"parsed\",\"isOptional\":false,\"names\":[],\"parts\":[],\"rowKey\":null,\"hasPassword\":false}",[0,"2027-03-01","2027-03-01",null,false,[]],[0,"2027-02-20","2027-02-20",null,false,[]]],[["look","birds"],"{\"kind\":\"parsed\",\"isOptional\":false,\"names\":[],\"parts\":[],\"rowKey\":null,\"hasPassword\":false}",[0,"","",null,false,[]],[0,"empty","empty",null,false,[]]],[["look","bats"],"{\"kind\":\"parsed\",\"isOptional\":false,\"names\":[],\"parts\":[],\"rowKey\":null,\"hasPassword\":false}",[0,"","",null,false,[]],[0,"occupied","occupied",null,false,[]]],[["look","note"],"{\"kind\":\"text\",\"isOptional\":false,\"names\":[],\"parts\":[],\"rowKey\":null,\"hasPassword\":false}",[0,"","",null,false,[]],[0,"Pier 2","Pier 2",null,false,[]]],[["is_day_entered"],"{\"kind\":\"flag\",\"isOptional\":false,\"names\":[],\"parts\":[],\"rowKey\":null,\"hasPassword\":false}",[0,"false","false",null,false,[]],[0,"true","true",null,false,[]]]],"fields":{"bridge_id":[{"label":"Bridge","text":"Mill Creek · B-1"}],"look.day":[{"label":"Day of the look","text":"2027-02-20"}],"look.birds":[{"label":"Birds","text":"Birds empty"}],"look.bats":[{"label":"Bats","text":"Bats occupied"}],"look.note":[{"label":"Note (optional)","text":"Pier 2"}]},"changedAt":1803891600544}
