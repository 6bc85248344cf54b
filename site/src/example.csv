Player,Band,Instrument,From,To
Mara Quinn,The Wet Matches,Vocals,1978,1982
Dez Okafor,The Wet Matches,Guitar,1978,1982
Lou Pike,The Wet Matches,Bass,1978,1982
Tommy Vance,The Wet Matches,Drums,1978,May 1980
Bea Lind,The Wet Matches,Drums,Jun 1980,1982
Cal Moreno,Night Ferry,Vocals,1978,1986
Ruth Adler,Night Ferry,Horns,1978,1986
Ines Roca,Night Ferry,Keys,1978,1982
Bea Lind,Night Ferry,Drums,1978,May 1980
Tommy Vance,Night Ferry,Drums,Jun 1980,1986
Hank Osei,Night Ferry,Bass,1983,1986
Mara Quinn,Glass Harbor,Vocals,1983,1989
Bea Lind,Glass Harbor,Drums,1983,1989
Ines Roca,Glass Harbor,Keys,1983,1989
Sam Achebe,Glass Harbor,Guitar,1983,1989
Dez Okafor,Dog Latin,Guitar,1983,1986
Lou Pike,Dog Latin,Bass,1983,1986
Otis Bell,Dog Latin,Drums,1983,1986
Ines Roca,Two Sugars,Keys,1985,1988
June Park,Two Sugars,Strings,1985,1988
Cal Moreno,Ferry Dogs,Vocals,1987,1993
Dez Okafor,Ferry Dogs,Guitar,1987,1993
Lou Pike,Ferry Dogs,Bass,1987,1993
Ruth Adler,Ferry Dogs,Horns,1987,1990
Otis Bell,Ferry Dogs,Drums,1987,1990
Bea Lind,Ferry Dogs,Drums,1991,1993
Yuki Sato,Static Bloom,Vocals,1990,1996
Sam Achebe,Static Bloom,Guitar,1990,1996
Pia Novak,Static Bloom,Bass,1990,1996
June Park,Static Bloom,Strings,1990,1994
Ruth Adler,Brass Tacks,Horns,1991,1996
Otis Bell,Brass Tacks,Drums,1991,1996
Finn Doyle,Brass Tacks,Keys,1991,1996
Mara Quinn,The Wet Matches,Vocals,1995,2000
Dez Okafor,The Wet Matches,Guitar,1995,2000
Bea Lind,The Wet Matches,Drums,1995,2000
Pia Novak,The Wet Matches,Bass,1995,2000
Cal Moreno,Night Ferry,Vocals,1997,2000
Ruth Adler,Night Ferry,Horns,1997,2000
Finn Doyle,Night Ferry,Keys,1997,2000
