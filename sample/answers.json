{"questions":[{"key":"b","is_withdrawn":false},{"key":"b","is_withdrawn":false},{"key":"c","is_withdrawn":false},{"key":"d","is_withdrawn":false},{"key":"a","is_withdrawn":false},{"key":"a","is_withdrawn":false},{"key":"d","is_withdrawn":false},{"key":"c","is_withdrawn":false},{"key":"b","is_withdrawn":false},{"key":"b","is_withdrawn":false},{"key":"d","is_withdrawn":false},{"key":"d","is_withdrawn":false}],"pupils":[{"name":"Kojo Boateng","answers":["b","b","c","a","a","a","a","c","b","b","a","d"]},{"name":"Nii Boateng","answers":["c","b","b","a","a","d","c","d","d","a","c","b"]},{"name":"Selorm Asante","answers":["b","b","c","a","d","a","d","c","b","c","blank","d"]},{"name":"Dzifa Ansah","answers":["b","b","c","c","a","a","d","c","b","c","d","c"]},{"name":"Selorm Alhassan","answers":["b","b","c","a","a","a","d","c","b","b","a","d"]},{"name":"Elikem Darko","answers":["b","b","c","c","d","a","d","b","b","c","a","a"]},{"name":"Naa Boateng","answers":["b","b","d","blank","c","a","a","c","b","a","a","d"]},{"name":"Efua Ansah","answers":["b","b","a","d","a","a","d","c","b","b","d","blank"]},{"name":"Amina Alhassan","answers":["b","b","c","c","c","a","b","b","b","d","blank","d"]},{"name":"Kwame Agyei","answers":["d","b","a","b","c","c","d","a","d","a","d","blank"]},{"name":"Kofi Asante","answers":["b","b","c","blank","b","a","c","a","b","b","d","d"]},{"name":"Efua Amoako","answers":["b","b","c","d","b","b","d","c","b","d","b","d"]},{"name":"Nii Agbeko","answers":["b","b","c","d","c","c","c","c","d","b","a","d"]},{"name":"Kwesi Addo","answers":["b","b","c","a","b","a","b","c","b","b","d","d"]},{"name":"Adwoa Yakubu","answers":["a","b","a","a","a","a","blank","d","b","d","a","d"]},{"name":"Dzifa Agbeko","answers":["b","b","c","d","c","c","d","c","b","b","d","b"]},{"name":"Esi Agyei","answers":["b","b","c","a","a","a","d","c","b","b","d","d"]},{"name":"Dzifa Tetteh","answers":["b","b","c","c","d","c","a","a","d","b","d","b"]},{"name":"Afia Agyei","answers":["b","b","c","d","c","c","blank","c","b","d","b","d"]},{"name":"Selorm Boateng","answers":["b","b","c","b","a","a","d","c","b","a","c","a"]},{"name":"Elikem Ansah","answers":["b","b","c","a","a","a","d","c","b","b","d","d"]},{"name":"Fuseini Appiah","answers":["b","b","c","d","b","c","b","c","b","a","d","a"]},{"name":"Issah Asante","answers":["b","b","c","a","b","a","a","a","d","d","c","a"]},{"name":"Elikem Appiah","answers":["b","b","c","a","a","a","b","c","d","c","blank","d"]},{"name":"Selorm Agbeko","answers":["b","b","d","d","d","b","d","d","blank","d","a","a"]},{"name":"Kwesi Agbeko","answers":["d","b","c","a","a","d","a","b","blank","b","c","b"]},{"name":"Fuseini Alhassan","answers":["b","b","a","a","a","c","c","d","d","c","a","c"]},{"name":"Ama Appiah","answers":["b","b","c","a","a","d","b","c","b","d","d","d"]},{"name":"Kojo Ansah","answers":["b","b","a","a","a","a","d","c","d","b","c","d"]},{"name":"Yaw Ansah","answers":["b","b","c","a","a","a","b","c","b","d","d","c"]},{"name":"Fuseini Boateng","answers":["c","b","a","a","b","blank","c","blank","blank","a","d","d"]},{"name":"Issah Alhassan","answers":["b","b","c","a","a","a","b","d","b","c","d","d"]}]}