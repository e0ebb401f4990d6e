// Invented names for the players.
import random { Rng }
import ./countries { Country }

table given_names(country: Country) -> Str {
  :argentina => "Facundo Tomas Nicolas Bruno Lautaro Ramiro Joaquin Ivo"
  :australia => "Angus Lachlan Toby Hamish Cooper Flynn Heath Darcy"
  :brazil    => "Caio Davi Heitor Igor Mateus Otavio Renan Vitor"
  :britain   => "Alfie Callum Ewan Freddie Gareth Lewis Owen Rory"
  :canada    => "Alexis Brody Carter Emile Graham Luc Nolan Remi"
  :china     => "Bo Chen Hao Jun Kai Lei Ming Tao"
  :czechia   => "Adam Filip Jan Marek Ondrej Pavel Vit Zdenek"
  :france    => "Bastien Clement Etienne Loic Mathis Remy Theo Yann"
  :germany   => "Anton Florian Henrik Jonas Lukas Moritz Nils Till"
  :india     => "Arjun Dev Ishaan Karan Nikhil Pranav Rahul Varun"
  :italy     => "Dario Elia Fausto Giulio Nico Pietro Sandro Tullio"
  :japan     => "Daiki Haruto Kenta Naoki Ren Sota Takumi Yuto"
  :mexico    => "Alan Cesar Emilio Gael Hector Isaac Mauro Ulises"
  :spain     => "Alvaro Borja Gonzalo Iker Jordi Marcos Oriol Sergi"
  :sweden    => "Albin Axel Emil Gustav Isak Linus Oskar Viktor"
  :tunisia   => "Amine Bilel Farouk Hatem Karim Mehdi Sami Youssef"
  :usa       => "Blake Colton Dexter Grant Miles Preston Trey Wyatt"
}

table family_names(country: Country) -> Str {
  :argentina => "Acosta Benitez Ferreyra Ledesma Molina Ojeda Peralta Quiroga Roldan Sosa"
  :australia => "Bartlett Cullen Doyle Farrow Gilchrist Hanlon Kerr Lonergan Nash Pryor"
  :brazil    => "Amaral Barros Campos Duarte Freitas Lacerda Moraes Nogueira Paiva Rocha"
  :britain   => "Ashworth Birch Crowther Dunmore Ellery Finch Hartley Maddox Oakes Pryce"
  :canada    => "Archer Beaulieu Cormier Fraser Gagnon Lavoie Mercer Ouellet Roy Sinclair"
  :china     => "Cao Deng Feng Gao Han Jiang Luo Pan Shen Tang"
  :czechia   => "Benes Cerny Dvorak Hajek Jelinek Kral Malek Pokorny Ruzicka Sedlak"
  :france    => "Aubert Besson Carrel Delorme Fabre Garnier Lemoine Marchal Perrot Roussel"
  :germany   => "Albrecht Brandt Dietz Engel Falk Hartung Kessler Lorenz Pohl Seidel"
  :india     => "Bhat Chopra Desai Iyer Joshi Kapoor Menon Nair Pillai Rao"
  :italy     => "Barone Caruso Donati Ferri Gallo Leone Marchetti Orlando Pagano Rinaldi"
  :japan     => "Aoki Endo Fujita Hayashi Ishida Kondo Maeda Ogawa Sakai Takeda"
  :mexico    => "Aguilar Bravo Cisneros Espinoza Fuentes Ibarra Lozano Mejia Orozco Salinas"
  :spain     => "Arroyo Blasco Cano Esteve Galan Herrero Lago Montes Pardo Segura"
  :sweden    => "Ahlgren Dahl Ekholm Forsberg Hedlund Lind Nyberg Sandell Strom Wallin"
  :tunisia   => "Ayari Baccar Chaabane Dridi Gharbi Hamdi Jebali Karoui Mansour Saidi"
  :usa       => "Abbott Boone Calloway Dalton Emery Garrity Holloway Mercado Prescott Sutter"
}

pub fn random_name(edit rng: Rng, country: Country) -> Text {
  given = random_word(edit rng, given_names(country))
  "{given} {random_word(edit rng, family_names(country))}"
}

fn random_word(edit rng: Rng, text: Str) -> Text {
  words = text.words().list()
  words[rng.below(words.size)]
}
