question,years,topics,people,weight,minutes
What is the first home you remember? Walk me through it.,1938-1943,home,,medium,5
What did your mother cook on feast days?,1940-1948,food,Mother,light,3
What do you remember of the winter the soldiers came?,1944-1945,the war,,difficult,9
How did you learn that Josef wasn't coming home?,1945,the war,Josef,difficult,8
What games did Josef teach you?,1941-1944,play,Josef,light,3
Which teacher do you still think about?,1946-1952,school,,medium,5
What was the worst trouble you and Anna got into?,1948-1953,play,Anna,light,4
What was a working day like in your father's shop?,1953-1956,work,Father,medium,6
"Where did you go dancing, and what did you wear?",1955-1958,music,Anna,light,4
How did you meet Grandpa?,1958-1959,marriage,Grandpa,light,5
What went wrong on your wedding day?,1961,marriage,Grandpa; Mother,light,4
What made you decide to leave the country?,1962-1964,emigrating,Grandpa,medium,7
What did you say to your parents at the station?,1964,emigrating,Mother; Father,difficult,7
How did you get by before you had the language?,1964-1967,emigrating,,medium,6
What was my mum like as a baby?,1968-1971,children,Mum,light,4
How did you manage when the mill closed?,1974-1977,money; work,Grandpa,medium,7
What was it like to go back to school at forty?,1978-1982,school,,medium,6
Which of your patients do you remember best?,1983-1990,work,,medium,7
What came between you and Anna?,1985-1989,quarrels,Anna,difficult,8
What had changed when you first went back to the village?,1991-1992,home,Anna,medium,7
What did you do with yourself when you retired?,1998-2002,the garden,Grandpa,medium,4
What do you remember of the day I was born?,2001,children,Mum,light,3
What were Grandpa's last months like?,2009-2010,illness,Grandpa,difficult,10
How did you learn to live on your own?,2011-2016,growing old,,medium,6
Who are the friends you've made in the last few years?,2017-2026,friends,,medium,4
Which song do you still know all the words to?,,music,,light,2
What has always made you laugh?,,,,light,3
What do you hope we'll remember about you?,,,,medium,5
