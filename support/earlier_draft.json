{"id":"5691e5f1-3fa9-46df-aafe-5aabda6e3282","place":"/report/BRIDGE#report","path":"/report/BRIDGE","key":"1[[[\"bridge_id\"],\"{\\\"kind\\\":\\\"text\\\",\\\"isOptional\\\":true,\\\"names\\\":[],\\\"parts\\\":[],\\\"rowKey\\\":null,\\\"hasPassword\\\":false}\",[5,\"\",\"\",null,false,[]],[1,\"BRIDGE\",\"BRIDGE\",null,false,[]]],[[\"look\",\"day\"],\"{\\\"kind\\\":\\\"parsed\\\",\\\"isOptional\\\":false,\\\"names\\\":[],\\\"parts\\\":[],\\\"rowKey\\\":null,\\\"hasPassword\\\":false}\",[0,\"\",\"\",null,false,[]],[0,\"2027-03-01\",\"2027-03-01\",null,false,[]]]]","presets":[[["bridge_id"],"{\"kind\":\"text\",\"isOptional\":true,\"names\":[],\"parts\":[],\"rowKey\":null,\"hasPassword\":false}",[5,"","",null,false,[]],[1,"BRIDGE","BRIDGE",null,false,[]]],[["look","day"],"{\"kind\":\"parsed\",\"isOptional\":false,\"names\":[],\"parts\":[],\"rowKey\":null,\"hasPassword\":false}",[0,"","",null,false,[]],[0,"2027-03-01","2027-03-01",null,false,[]]]],"changes":[[["look","birds"],"{\"kind\":\"parsed\",\"isOptional\":false,\"names\":[],\"parts\":[],\"rowKey\":null,\"hasPassword\":false}",[0,"","",null,false,[]],[0,"empty","empty",null,false,[]]],[["look","note"],"{\"kind\":\"text\",\"isOptional\":false,\"names\":[],\"parts\":[],\"rowKey\":null,\"hasPassword\":false}",[0,"","",null,false,[]],[0,"Pier 2","Pier 2",null,false,[]]]],"fields":{"look.birds":[{"label":"Birds","text":"Birds empty"}],"look.note":[{"label":"Note (optional)","text":"Pier 2"}]},"changedAt":1803891600447}
